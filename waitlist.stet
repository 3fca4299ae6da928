// The checker's lines, which anyone can leave from anywhere in constant time. The items are linked
// in order of arrival, and a place is used again once it's vacant.
//
// Don't merge this with line.stet. That has the gate's own lines, and the checker has to share no
// code with what it checks. Leaving the middle of a `Line` also takes time for its whole length.

internal type Waitlist<T: Plain> {
  places: List<Link<T>?> = [],
  vacant: List<Size> = [],
  front: Size? = none,
  back: Size? = none,
}

data Link<T: Plain> { item: T, before: Size?, after: Size? }

internal fn Waitlist.new() -> Waitlist<T> { Waitlist {} }

internal fn Waitlist.first(self) -> T? { @link(try @front).item }

// Returns the item's place, for `remove`.
internal fn Waitlist.join(edit self, item: T) -> Size {
  place = @vacant.pop() else @places.size
  if place == @places.size { @places.push(none) }
  @places[place] = Link { item, before: @back, after: none }
  if @back is some(last) { @link(last).after = place } else { @front = place }
  @back = place
  place
}

internal fn Waitlist.remove(edit self, place: Size) {
  Link { before, after, .. } = @places[place].take() else panic("it has already left the line")
  if before is some(other) { @link(other).after = after } else { @front = after }
  if after is some(other) { @link(other).before = before } else { @back = before }
  @vacant.push(place)
}

fn Waitlist.link(self, place: Size) -> edit Link<T> {
  edit link = @places[place] else panic("a link leads to a vacant place")
  link
}
