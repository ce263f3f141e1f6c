// A line's end is a carriage return, a newline, both in that order, or neither.

pub spec fn without_end(line: [u8]) -> [u8] {
  line.strip_suffix("\r\n") else line.strip_suffix("\n") else line.strip_suffix("\r") else line
}

pub fn strip(line: [u8]) -> [u8] {
  claim result == without_end(line)

  front = line.strip_suffix("\n") else line
  front.strip_suffix("\r") else front
}

// Reading would take a carriage return that ended the last word for part of the line's end. The
// super options come last, so every type that can hold options claims this of the word that it
// writes. That gives `cells.end_plainly`, which a line needs in order to read back.
pub spec fn can_stand_last(word: [u8]) -> Bool { not word.has('\r') }
