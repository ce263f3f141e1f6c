// What becomes of a table that's captured through a terminal.

part of proved

// It has the same records, or else the same error, when each newline becomes CR LF.
pub proof fn captures_read_alike(text: [u8], captured: [u8]) {
  require not text.has('\r'), captured == text.parts('\n').join("\r\n")

  claim if read_table<Whole>(text) returns mounts { read_table<Whole>(captured) == mounts }
  claim if read_table<Whole>(text) fails error {
    read_table<Whole>(captured) fails other and other == error
  }

  capture_has_the_same_lines(text, captured)
}

spec fn have_same_lines(text: [u8], other: [u8]) -> Bool {
  lines = pieces.pieces_of(text, '\n')
  others = pieces.pieces_of(other, '\n')
  lines.size == others.size
    and every at in 0..lines.size { without_end(lines[at]) == without_end(others[at]) }
}

proof fn capture_has_the_same_lines(text: [u8], captured: [u8]) {
  require not text.has('\r'), captured == text.parts('\n').join("\r\n")
  claim have_same_lines(text, captured)

  pieces.splitting_adds_no_byte(text, '\n', '\r')
  splits_at_newlines(text.parts('\n'), [])
}

proof fn splits_at_newlines(parts: [[u8]], end: [u8]) {
  require parts.size > 0, not end.has('\n'), every part in parts { not part.has('\n') }

  spec last = parts.size - 1

  claim (parts.join("\r\n") + end).parts('\n')
    == parts[..last].map(part => part + ['\r']) + [parts[last] + end]

  if last > 0 {
    splits_at_newlines(parts[..last], "\r")
    splits_in_two(parts.join("\r\n") + end, parts[..last].join("\r\n") + "\r", parts[last] + end)
  }
}

proof fn splits_in_two(text: [u8], front: [u8], last: [u8]) {
  require text == front + ['\n'] + last, not last.has('\n')
  claim text.parts('\n') == front.parts('\n') + [last]
}
