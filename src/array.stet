// Fills an array from a function, without allocating.

// The blank is only what the array holds until it's filled.
pub inline fn array_of<T: Plain, n>(blank: T, item: fn(Int) -> T) -> [T; n] {
  var items = [blank; n]
  for i in 0..n { items[i] = item(i) }
  items
}
