// The kernel's escapes: a backslash and three octal digits stand for one byte, as \040 does for a
// space.

// The bytes that separate columns and lines.
pub spec fn is_separator(byte: u8) -> Bool { byte == ' ' or byte == '\t' or byte == '\n' }

pub spec fn escaped_byte(byte: u8, reserved: [u8]) -> [u8] {
  if is_separator(byte) or byte == '\\' or reserved.has(byte) {
    ['\\', u8('0' + byte / 64), u8('0' + byte / 8 % 8), u8('0' + byte % 8)]
  } else {
    [byte]
  }
}

pub spec fn escaped(bytes: [u8], reserved: [u8]) -> [u8] {
  claim every byte in result { not is_separator(byte) }
  claim every byte in result { not reserved.has(byte) or byte == '\\' or '0' <= byte <= '7' }

  last = bytes.last() else return []
  escaped(bytes[..bytes.size - 1], reserved) + escaped_byte(last, reserved)
}

pub spec fn unescaped(word: [u8]) -> [u8] {
  if word.size == 0 { return [] }
  is_escape = word.size >= 4
    and word[0] == '\\'
    and '0' <= word[1] <= '3'
    and '0' <= word[2] <= '7'
    and '0' <= word[3] <= '7'
  if not is_escape { return [word[0]] + unescaped(word[1..]) }
  [u8((word[1] - '0') * 64 + (word[2] - '0') * 8 + (word[3] - '0'))] + unescaped(word[4..])
}

// Escapes each space, tab, newline and backslash, and each byte that's in `reserved`.
pub fn escape(bytes: [u8], reserved: [u8]) -> List<u8> {
  claim result == escaped(bytes, reserved)

  var word = List<u8>()
  for byte in bytes {
    if byte is ' ' | '\t' | '\n' | '\\' or reserved.has(byte) {
      word.extend(['\\', '0' + byte / 64, '0' + byte / 8 % 8, '0' + byte % 8])
    } else {
      word.push(byte)
    }
  }

  word
}

// A backslash that begins no escape stands for itself, since some filesystems print theirs
// unescaped, as 9p does in `path=C:\`.
pub fn unescape(word: [u8]) -> List<u8> {
  claim result == unescaped(word)

  var bytes = List<u8>(), at = 0
  while at < word.size {
    // What's been read and what's left make up the whole.
    invariant 0 <= at <= word.size and bytes + unescaped(word[at..]) == unescaped(word)

    if leading_escape(word[at..]) is some(byte) {
      bytes.push(byte)
      at += 4
    } else {
      bytes.push(word[at])
      at += 1
    }
  }

  bytes
}

// Returns the byte that the escape at the start of `word` stands for.
fn leading_escape(word: [u8]) -> u8? {
  ['\\', high, middle, low, ..] = word else return none
  if not (high is '0'..='3' and middle is '0'..='7' and low is '0'..='7') { return none }
  (high - '0') * 64 + (middle - '0') * 8 + (low - '0')
}

pub proof fn escaping_reads_back(bytes: [u8], reserved: [u8]) {
  claim unescaped(escaped(bytes, reserved)) == bytes

  reads_back_before(bytes, reserved, [])
}

pub proof fn reads_back_before(bytes: [u8], reserved: [u8], rest: [u8]) {
  claim unescaped(escaped(bytes, reserved) + rest) == bytes + unescaped(rest)

  if bytes.last() is some(last) {
    reads_back_before(bytes[..bytes.size - 1], reserved, escaped_byte(last, reserved) + rest)
  }
}

// Bytes that need no escape stand for themselves.
pub proof fn plain_is_unescaped(word: [u8]) {
  require not word.has('\\')
  claim unescaped(word) == word

  if word.size > 0 { plain_is_unescaped(word[1..]) }
}

pub proof fn plain_start_is_unescaped(start: [u8], rest: [u8]) {
  require not start.has('\\')
  claim unescaped(start + rest) == start + unescaped(rest)

  if start.size > 0 { plain_start_is_unescaped(start[1..], rest) }
}

pub proof fn plain_is_escaped(bytes: [u8], reserved: [u8]) {
  require every byte in bytes { escaped_byte(byte, reserved) == [byte] }
  claim escaped(bytes, reserved) == bytes

  if bytes.size > 0 { plain_is_escaped(bytes[..bytes.size - 1], reserved) }
}

pub proof fn escaping_joins(start: [u8], rest: [u8], reserved: [u8]) {
  claim escaped(start + rest, reserved) == escaped(start, reserved) + escaped(rest, reserved)

  if rest.size > 0 { escaping_joins(start, rest[..rest.size - 1], reserved) }
}

pub proof fn keeps_byte(bytes: [u8], reserved: [u8], byte: u8) {
  require escaped_byte(byte, reserved) == [byte], not '0' <= byte <= '7'
  claim escaped(bytes, reserved).has(byte) == bytes.has(byte)

  if bytes.size > 0 { keeps_byte(bytes[..bytes.size - 1], reserved, byte) }
}
