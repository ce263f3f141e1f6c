// What becomes of a line's options when it's read and then written.

part of proved

// A copy has just the options that its line had.
pub proof fn copies_keep_options(line: [u8]) {
  claim if read_line<Whole>(line) returns whole and write_line(whole) returns written {
    read_line<ByteOptions>(written) == read_line<ByteOptions>(line)
  }
}
