// The largest capacity leaves no bits for a tag, so there every key on the way is compared.
test "a table of keys agrees with a plain list" (bytes: List<u8>, room: u8?) {
  capacity = if room is some(small) { Int(small) } else { max_capacity }
  var seen = Seen.new(2, capacity), model = List<List<u64>>()
  for byte in bytes {
    key: List<u64> = [u64(byte / 16), u64(byte % 16)]
    expected: Addition = if model.find(key) is some(number) {
      :known(number)
    } else if model.size == capacity {
      :full
    } else {
      :added
    }

    if expected is :added { model.push(key) }
    expect seen.add(key, hash(key)) == expected
    expect seen.find(key) == model.find(key)
  }

  expect List.filled_by(seen.size, number => copy seen.key(number)) == model
}

test "a table fills to its capacity, within its bytes, and loses nothing as it grows" {
  capacity = each(0, 1, 2, 42, 43, 44, 255, 256, 4095, 4096, 10_000)
  var seen = Seen.new(2, capacity)
  keys = List.filled_by(capacity + 1, i => [u64(i % 7), u64(i / 7)])
  for key in keys[..capacity] { expect seen.add(key, hash(key)) == :added }
  for number, key in keys[..capacity] {
    expect seen.add(key, hash(key)) == :known(number) and seen.find(key) == number
  }

  expect seen.add(keys[capacity], hash(keys[capacity])) == :full
  expect seen.find(keys[capacity]) is none
  expect 8 * seen.keys.size + 4 * (seen.slots.size - 1) <= capacity * bytes_per_key(2)
}

test "keys with the same hash are told apart, even past the last slot" {
  var seen = Seen.new(1, 10)
  for word in 0..5 { expect seen.add([u64(word)], u64.max_value()) == :added }
  for word in 0..5 {
    expect seen.add([u64(word)], u64.max_value()) == :known(word)
  }
}
