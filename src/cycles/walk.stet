// A depth-first walk over numbered pieces, which needs each one's links only once. Its memory grows
// with the pieces and not with the links, of which there may be a hundred million.

type Mark = unseen | on_path | finished

internal type Walk {
  marks: List<Mark>,
  // The path, with the pieces that each of its own is waiting for above it.
  stack: List<Size>,
  // For each piece on the path, the one before it.
  internal readonly came_from: List<Size?>,
}

// A walk over `count` pieces, which starts from each of those from `first` on.
internal fn Walk.new(first: Size, count: Size) -> Walk {
  claim result.came_from.size == count and every from in result.came_from { from is none }

  Walk {
    marks: List.filled(count, Mark.unseen),
    stack: List.filled_by(count - first, index => Size(first + index)),
    came_from: List.filled(count, none),
  }
}

// The next piece, all of whose links have to be added before this is called again.
internal fn Walk.advance(edit self) -> Size? {
  if @stack.size > 4 * @marks.size { @drop_duplicates() }
  while @stack.last() is some(at) {
    if @marks[at] == :unseen {
      @marks[at] = :on_path
      return at
    }

    @marks[at] = :finished
    _ = @stack.pop()
  }

  none
}

internal fn Walk.is_on_path(self, at: Size) -> Bool { @marks[at] == :on_path }

internal fn Walk.add_link(edit self, from: Size, to: Size) {
  if @marks[to] == :unseen {
    @came_from[to] = from
    @stack.push(to)
  }
}

// A piece is visited from its highest place on the stack, so its other places aren't needed.
fn Walk.drop_duplicates(edit self) {
  var is_kept = List.filled(@marks.size, false)
  @stack.reverse()
  @stack.retain(at => not replace(edit is_kept[at], true))
  @stack.reverse()
}
