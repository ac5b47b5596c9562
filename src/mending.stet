// Carrying on with a book in which an earlier build parted marks, such as …… or ――. Mending them
// all at once would reopen pages that no correction has disturbed.
part of state

// Where the partings of a text of `size` characters are once `accepted` has been made. One is left
// out if the edit replaces the character on either side of it.
fn partings_after(partings: Partings, size: Int, accepted: Edit) -> Partings {
  new_size = size + accepted.replacement.size - (accepted.span.end - accepted.span.start)
  var moved = Set<Int>()
  for left in partings {
    halves = Span { start: size - left - 1, end: size - left + 1 }
    if halves.after(accepted) is some(span) { moved.add(new_size - span.start - 1) }
  }

  moved
}
