// A pool has each chunk once, so it has just one way to spell a string.

part of pool

// The string that ends with this chunk.
spec fn string_to(strings: [[u8]], last: Int?) -> [u8]? {
  if last is some(at) { strings.get(at) } else { some([]) }
}

spec fn are_chained(chunks: [Chunk], strings: [[u8]]) -> Bool {
  chunks.size == strings.size and every at, chunk in chunks {
    chunk.bytes.size == chunk_size
      and (chunk.previous else -1) < at
      and string_to(strings, chunk.previous) is some(start)
      and strings[at] == start + chunk.bytes
      and strings[at].size % chunk_size == 0
  }
}

pub proof fn compares_as_strings(pool: Pool, one: Pooled, other: Pooled) {
  require pool.string(one) is not none, pool.string(other) is not none
  claim (one == other) == (pool.string(one) == pool.string(other))

  start = string_to(pool.strings, one.last) else []
  others = string_to(pool.strings, other.last) else []
  if start + one.rest == others + other.rest {
    // Each rest is shorter than a chunk, so both strings are cut at the same point.
    prove start == others and one.rest == other.rest
    has_one_spelling(pool, one.last, other.last)
  }
}

proof fn has_one_spelling(pool: Pool, one: Int?, other: Int?) {
  require string_to(pool.strings, one) is not none
  require string_to(pool.strings, one) == string_to(pool.strings, other)
  decreases (one else -1) + 1
  claim one == other

  if one is some(mine) and other is some(theirs) {
    // They have the same bytes after the same previous chunk, so the Set has them as one.
    chunks = pool.chunks.keys()
    has_one_spelling(pool, chunks[mine].previous, chunks[theirs].previous)
  }
}
