// What becomes of a table that's captured through a terminal.

part of proved

// It has the same records, or else the same error, when each newline becomes CR LF.
pub proof fn captures_read_alike(text: [u8], captured: [u8]) {
  require not text.has('\r'), captured == text.parts('\n').join("\r\n")

  claim if read_table<Whole>(text) returns mounts { read_table<Whole>(captured) == mounts }
  claim if read_table<Whole>(text) fails error {
    read_table<Whole>(captured) fails other and other == error
  }
}
