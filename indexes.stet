// Lets generic code index a list without a guard.
//
// A claim can't rule out a panic in generic code, since a caller may give it other types, and `stet
// add` would then refuse the package. So the index is tested here, where a claim can.

pub fn index_below(index: Size, count: Size) -> Size {
  proved require index < count
  claim result < count

  if index < count { index } else { never }
}
