type Step = push(rank: i8) | pop(most: u8)

test "a ranked queue agrees with a list that's kept sorted" (steps: List<Step>) {
  var queue = Ranked.new(), model = List<(Int, u64)>(), out = List<u64>()
  for index, step in steps {
    match step {
      :push(rank) => {
        queue.push(rank / 16, u64(index))
        model.push((rank / 16, u64(index)))
        model.sort()
      }
      :pop(most) => {
        expect queue.lowest_rank() == model.first().map(first => first.0)
        rank = queue.lowest_rank() else continue
        queue.pop_into(rank, most % 4, edit out)
        expect out == model.first_items(most % 4).filter(item => item.0 == rank).map(item => item.1)
        model.remove_range(0, out.size)
      }
    }
  }

  expect queue.size == model.size
}
