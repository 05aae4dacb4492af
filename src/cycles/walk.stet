// A depth-first walk over numbered pieces, which needs each one's links only once. Its memory grows
// with the pieces and not with the links, of which there may be a hundred million.

type Mark = unseen | on_path | finished

// A move from one piece leaves the other. A link from none is a place to start.
internal data Link { from: Size?, to: Size }

internal type Walk {
  marks: List<Mark>,
  // The pieces from a start to the one that the walk is at.
  internal readonly path: List<Size> = [],
  // The links that are still to be followed, from the last to the first.
  waiting: List<Link> = [],
  // Every link that it has been given.
  internal readonly given: ProofOnly<List<Link>> = proof_only([]),
}
  // It only follows the links that it's given.
  claim every link in @waiting { @given.has(link) }
  claim every i in 1..@path.size { @given.has(Link { from: @path[i - 1], to: @path[i] }) }
  // Its marks can be trusted about what's on the path.
  claim every at in @path { at < @marks.size }
  claim every at, mark in @marks { mark != :on_path or @path.has(at) }

// The piece that a walk has got to, and whether that was already on its path.
internal data Step { at: Size, has_come_back: Bool }

internal fn Walk.new(piece_count: Size) -> Walk {
  var walk = Walk { marks: List.filled(piece_count, Mark.unseen) }
  walk.path.reserve(piece_count)
  walk.waiting.reserve(piece_count)
  walk
}

internal fn Walk.piece_count(self) -> Size { @marks.size }

internal fn Walk.is_on_path(self, at: Size) -> Bool { @marks[at] == :on_path }

internal fn Walk.add(edit self, link: Link) {
  if @marks[link.to] == :finished { return }
  @waiting.push(link)
  @given = proof_only(@given + [link])
}

// Follows the latest link to a piece that isn't finished. Add all of that piece's links before
// calling this again.
internal fn Walk.advance(edit self) -> Step? {
  claim @given == old @given and @piece_count() == old @piece_count()
  claim if result is some(step) {
    @path.last() == step.at and (not step.has_come_back or @path[..@path.size - 1].has(step.at))
  }

  if @waiting.size > most_links_per_piece * @marks.size { @drop_duplicates() }
  while @waiting.pop() is some(link) {
    @back_up_to(link.from)
    mark = @marks[link.to]
    if mark == :finished { continue }
    @marks[link.to] = :on_path
    @path.push(link.to)
    return Step { at: link.to, has_come_back: mark == :on_path }
  }

  none
}

// The pieces after this one on the path have had all their links followed.
fn Walk.back_up_to(edit self, at: Size?) {
  while @path.last() != at and @path.pop() is some(last) { @marks[last] = :finished }
}

// Dropping duplicates goes through every waiting link, and keeps at most one for each piece. At 4
// for each, it drops three quarters of those that it looks at, so its cost for each link is small.
const most_links_per_piece = 4

// The latest link to a piece is followed first, so the earlier ones aren't needed.
fn Walk.drop_duplicates(edit self) {
  var is_kept = List.filled(@marks.size, false), kept = List<Link>()
  for link in reverse @waiting {
    if not replace(edit is_kept[link.to], true) { kept.push(link) }
  }

  kept.reverse()
  @waiting.clear()
  @waiting.extend(kept)
}
