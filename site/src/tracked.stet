// Something that the reader sets, such as the sleeve or the order.

// A drag only previews a value, so that it can be called off. `changes` counts each time that a
// different value is settled, even one that goes back to an earlier one.
pub type Tracked<T> { pub readonly settled: T, previewed: T?, pub readonly changes: Int }

pub fn Tracked.new<T>(take first: T) -> Tracked<T> {
  Tracked { settled: first, previewed: none, changes: 0 }
}

// What the page shows.
pub fn Tracked.shown<T: Copy>(self) -> T { @previewed else @settled }

// A drag that has come back to where it began isn't previewing anything.
pub fn Tracked.is_previewing<T: Equal>(self) -> Bool {
  @previewed is some(value) and value != @settled
}

pub fn Tracked.preview(edit self, take value: T) { @previewed = value }

// This drops any preview too.
pub fn Tracked.settle<T: Equal>(edit self, take value: T) {
  @previewed = none
  if value != @settled { @changes += 1 }
  @settled = value
}

// The value to settle when a drag ends.
pub fn Tracked.released<T: Copy>(self, is_kept: Bool) -> T {
  if is_kept { @shown() } else { @settled }
}

test "a preview is shown, and is a change only once it's kept" {
  is_kept = each(false, true)
  var size = Tracked(3)
  size.preview(5)
  expect size.shown() == 5 and size.is_previewing() and size.settled == 3 and size.changes == 0
  size.settle(size.released(is_kept))
  expect (size.shown(), size.changes) == if is_kept { (5, 1) } else { (3, 0) }
  expect not size.is_previewing()
}

test "a drag that comes back is no change, but settling and going back is two" {
  var size = Tracked(3)
  for value in [5, 3] { size.preview(value) }
  expect not size.is_previewing()
  size.settle(size.released(true))
  expect size.changes == 0
  for value in [5, 5, 3] { size.settle(value) }
  expect size.changes == 2
}
