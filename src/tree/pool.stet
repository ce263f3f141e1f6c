// Gives each string of bytes a short stand-in, so that adding to a long one, or comparing two,
// takes no longer than it would for short ones.

part proofs/pool

// Each chunk has an entry in a Set, so much smaller ones would take many times the memory.
const chunk_size = 256

// The last whole chunk of a string, and the bytes after that. Two from one pool are equal just if
// their strings are.
pub data Pooled { last: Int?, rest: List<u8> }

pub const empty = Pooled { last: none, rest: [] }

// A chunk is known by its position in the pool.
data Chunk { previous: Int?, bytes: List<u8> }

// `strings` has the string that ends with each chunk.
pub type Pool { chunks: Set<Chunk>, strings: ProofOnly<List<List<u8>>> }
  claim are_chained(@chunks.keys(), @strings)

pub fn Pool.new() -> Pool { Pool { chunks: Set(), strings: proof_only([]) } }

// It's none for a stand-in that this pool couldn't have made.
pub spec fn Pool.string(self, pooled: Pooled) -> [u8]? {
  if pooled.rest.size >= chunk_size { return none }
  (try string_to(@strings, pooled.last)) + pooled.rest
}

pub fn Pool.join(edit self, start: Pooled, more: [u8]) -> Pooled {
  proved require @string(start) is not none
  spec joined = ((old self).string(start) else []) + more

  claim @string(result) == joined
  claim every other: Pooled {
    if (old self).string(other) is some(string) { @string(other) == string }
  }

  bytes = start.rest + more
  var last = start.last, at = 0
  while bytes.size - at >= chunk_size {
    // Chunks are only ever added, so every earlier stand-in keeps its string.
    invariant 0 <= at <= bytes.size and (old @strings).is_prefix_of(@strings)
    invariant string_to(@strings, last) is some(done) and done + bytes[at..] == joined

    last = @position_of(Chunk { previous: last, bytes: copy bytes[at..at + chunk_size] })
    at += chunk_size
  }

  Pooled { last, rest: bytes[at..] }
}

// Adds the chunk if it's new.
fn Pool.position_of(edit self, take chunk: Chunk) -> Int {
  proved require chunk.bytes.size == chunk_size and string_to(@strings, chunk.previous) is not none
  spec string = (string_to(old @strings, (old chunk).previous) else []) + (old chunk).bytes

  claim @strings.get(result) == string and (old @strings).is_prefix_of(@strings)

  if @chunks.position(chunk) is some(known) { return known }
  @chunks.put(chunk)
  @strings = proof_only(@strings + [string])
  @chunks.size - 1
}
