// What becomes of a line's options when it's read and then written.

part of proved

// A copy has just the options that its line had.
pub proof fn copies_keep_options(line: [u8]) {
  claim if read_line<Whole>(line) returns whole and write_line(whole) returns written {
    read_line<ByteOptions>(written) == read_line<ByteOptions>(line)
  }

  whole_has_the_options(line)
  options_may_be_any_bytes(line)
  if read_line<Whole>(line) returns whole
      and write_line(whole) returns written
      and read_line<ByteOptions>(line) returns bytes {
    spelled_options_are_read(written, whole, bytes)
  }
}

proof fn spelled_options_are_read(line: [u8], whole: Whole, bytes: ByteOptions) {
  require record.spells(line, whole), not line.ends_with("\r")
  require are_same(whole.options, bytes.options), whole.super_options == bytes.super_options

  claim read_line<ByteOptions>(line) == bytes

  options_may_be_any_bytes(line)
  prove without_end(line) == line
  prove option_words(whole.options) == option_words(bytes.options)
  prove cell_of(line, :options) == options.word_of(bytes.options)
  prove cell_of(line, :super_options) == options.word_of(bytes.super_options)
}

proof fn whole_has_the_options(line: [u8]) {
  claim if read_line<Whole>(line) returns whole {
    is_well_formed(without_end(line))
      and if read_line<ByteOptions>(line) returns bytes {
        are_same(whole.options, bytes.options) and whole.super_options == bytes.super_options
      }
  }

  lists_agree(cell_of(without_end(line), :options) else [])
}
