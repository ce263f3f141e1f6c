test "a string has one stand-in, wherever it was joined" {
  size = each(0, 1, chunk_size - 1, chunk_size, chunk_size + 1, 3 * chunk_size)
  bytes = List.filled_by(size, at => u8(at % 7))
  var pool = Pool()
  whole = pool.join(empty, bytes)
  for at in 0..=size {
    start = pool.join(empty, bytes[..at])
    expect pool.join(start, bytes[at..]) == whole and (start == whole) == (at == size)
  }
}

test "strings that differ in any one byte have different stand-ins" {
  bytes = List.filled(2 * chunk_size + 1, u8(0))
  var pool = Pool()
  whole = pool.join(empty, bytes)
  for at in 0..bytes.size {
    var other = copy bytes
    other[at] = 1
    expect pool.join(empty, other) != whole
  }
}
