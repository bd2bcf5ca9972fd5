// For claims about a list in which records of one width lie end to end.

// The first `count` records.
pub spec fn split<T: Exact>(flat: [T], width: Int, count: Int) -> [[T]] {
  claim result.size == max(count, 0)

  range_list(0, count).map(number => part(flat, number * width, width))
}

spec fn part<T: Exact>(flat: [T], start: Int, width: Int) -> [T] {
  if 0 <= start <= start + width <= flat.size { flat[start..start + width] } else { [] }
}

// Writing a record after the others leaves them as they were.
pub proof fn split_grows<T: Exact>(before: [T], after: [T], width: Int, count: Int) {
  require width >= 0, count >= 0, count * width <= before.size, count * width + width <= after.size
  require after[..count * width] == before[..count * width]
  claim split(after, width, count + 1)
    == split(before, width, count) + [after[count * width..count * width + width]]
}
