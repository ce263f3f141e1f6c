// Spells any bytes as one word of a line.

import ./octal

// A word can't be taken for two columns, two lines or the lone dash.
pub spec fn is_word(word: [u8]) -> Bool {
  word != "-" and every byte in word { not octal.is_separator(byte) }
}

pub spec fn word_of_bytes(bytes: [u8], reserved: [u8]) -> [u8] {
  claim is_word(result)
  claim every byte in result { not reserved.has(byte) or byte == '\\' or '0' <= byte <= '7' }
  claim octal.unescaped(result) == bytes by {
    octal.escaping_reads_back(bytes, reserved)
    octal.escaping_reads_back(bytes, "-")
  }

  octal.escaped(bytes, if bytes == "-" { "-" } else { reserved })
}

// A value that's just "-" is escaped, so that it can't be taken for the end of the tags.
pub fn write_bytes(bytes: [u8], reserved: [u8]) -> List<u8> {
  claim result == word_of_bytes(bytes, reserved)

  octal.escape(bytes, if bytes == "-" { "-" } else { reserved })
}
