# grundy
A Stet package that solves take-turns games which fall apart into independent pieces, by giving each piece a Sprague-Grundy number.
