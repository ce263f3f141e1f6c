// Gives each string of bytes a short stand-in, so that adding to a long one, or comparing two,
// takes no longer than it would for short ones.

// Each chunk has an entry in a Set, so much smaller ones would take many times the memory.
const chunk_size = 256

// The last whole chunk of a string, and the bytes after that. Two from one pool are equal just if
// their strings are.
pub data Pooled { last: Int?, rest: List<u8> }

pub const empty = Pooled { last: none, rest: [] }

// A chunk is known by its position in the pool.
data Chunk { previous: Int?, bytes: List<u8> }

pub type Pool { chunks: Set<Chunk> }

pub fn Pool.new() -> Pool { Pool { chunks: Set() } }

pub fn Pool.join(edit self, start: Pooled, more: [u8]) -> Pooled {
  bytes = start.rest + more
  var last = start.last, at = 0
  while bytes.size - at >= chunk_size {
    last = @position_of(Chunk { previous: last, bytes: copy bytes[at..at + chunk_size] })
    at += chunk_size
  }

  Pooled { last, rest: bytes[at..] }
}

// Adds the chunk if it's new.
fn Pool.position_of(edit self, take chunk: Chunk) -> Int {
  if @chunks.position(chunk) is some(known) { return known }
  @chunks.put(chunk)
  @chunks.size - 1
}
