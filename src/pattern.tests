test "match lengths are those that comparing item by item gives" (bits: List<Bool>) {
  items = bits.map(bit => Value(Int(bit)))
  for shift, length in match_lengths(items) {
    expect items[shift..shift + length] == items[..length]
    expect shift + length == items.size or items[shift + length] != items[length]
  }
}
