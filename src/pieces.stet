// Splits bytes into pieces at a separator, which the last piece may or may not end with.

pub spec fn pieces_of(bytes: [u8], separator: u8) -> [[u8]] {
  parts = bytes.parts(separator)
  if parts[parts.size - 1].size == 0 { parts[..parts.size - 1] } else { parts }
}

pub fn split(bytes: [u8], separator: u8) -> List<[u8]> {
  claim result == pieces_of(bytes, separator)

  var parts = bytes.split(separator).list()
  if parts[parts.size - 1].is_empty() { _ = parts.pop() }
  parts
}

// An empty last piece gets a separator after it, or it would be lost.
pub spec fn joined(pieces: [[u8]], separator: u8) -> [u8] {
  (if pieces.size > 0 and pieces[pieces.size - 1].size == 0 { pieces + [[]] } else { pieces }).join(
    [separator]
  )
}

pub fn join(take pieces: List<List<u8>>, separator: u8) -> List<u8> {
  claim result == joined(old pieces, separator)

  if pieces.last() is some(last) and last.is_empty() { pieces.push([]) }
  pieces.join([separator])
}

// Splitting undoes joining, if no piece has the separator in it.
pub proof fn splits_back(pieces: [[u8]], separator: u8) {
  require pieces.size > 0, every piece in pieces { not piece.has(separator) }
  claim pieces.join([separator]).parts(separator) == pieces

  earlier = pieces[..pieces.size - 1]
  if earlier.size > 0 { splits_back(earlier, separator) }
}

pub proof fn joining_adds_only_separators(pieces: [[u8]], separator: u8, byte: u8) {
  require byte != separator, every piece in pieces { not piece.has(byte) }
  claim not pieces.join([separator]).has(byte)

  if pieces.size > 1 {
    joining_adds_only_separators(pieces[..pieces.size - 1], separator, byte)
  }
}

// The same holds of `joined`, which pads an empty last piece with one more separator.
pub proof fn padded_joining_adds_only_separators(pieces: [[u8]], separator: u8, byte: u8) {
  require byte != separator, every piece in pieces { not piece.has(byte) }
  claim not joined(pieces, separator).has(byte)
}

pub proof fn splitting_adds_no_byte(bytes: [u8], separator: u8, byte: u8) {
  require not bytes.has(byte)
  claim every piece in pieces_of(bytes, separator) { not piece.has(byte) }
}

pub proof fn ends_with_last(pieces: [[u8]], separator: u8) {
  require pieces.size > 1
  claim pieces.join([separator]).last() == (pieces[pieces.size - 1].last() else separator)
}
