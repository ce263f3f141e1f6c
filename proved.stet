// This file is only here for its proofs. Generic code is proved for the records that it's given, so
// these have every column, and every integer, text and list type, between them.

// The same line in mountinfo.stet doesn't reach this file, since that doesn't import it.
must be proved

import ./mountinfo { Problem, ReadError, Record, read_line, read_table, write_line, write_table }
import ./src/column { Column, tag_columns }
import ./src/line { cell_of, dash_of, is_at_fault, is_well_formed, tags_of }
import ./src/line_end { without_end }
import ./src/mount_option { MountOption }
import ./src/octal
import ./src/options { has_options, option_words, options_are_a_word }
import ./src/pieces
import ./src/policy { is_node }
import ./src/record
import ./src/tree/from_record
import ./src/tree/path { names_of }

part proofs/copies, proofs/line_ends, proofs/policies, proofs/refusals, proofs/trees

pub type Id = Int where 1 <= it <= 999_999
pub type Major = u16 where it <= 4095
pub type Absolute = Text where it.starts_with("/")

pub data Whole {
  mount_id: Id,
  parent_id: u64,
  major: Major,
  minor: u8,
  root: List<u8>,
  mount_point: Absolute,
  options: List<Text>,
  shared: Id?,
  master: Int?,
  propagate_from: u32?,
  unbindable: Bool,
  fs_type: Text,
  source: Text,
  super_options: List<List<u8>>,
}

pub data Partial { target: Text, master: i8?, minor: i16, id: i32 } where id != minor
Partial is Record { target as :mount_point, id as :mount_id }

pub proof fn records_read_back(whole: Whole, partial: Partial) {
  claim read_line<Whole>(write_line(whole)) == whole
  claim read_line<Partial>(write_line(partial)) == partial
}

// This makes the calls, since a loop's invariants and guards are only checked in code that's built.
pub fn table_read_back(mounts: [Whole]) -> List<Whole> {
  claim succeeds and result == mounts

  read_table<Whole>(write_table(mounts))
}

// A table hides no mount and invents none. Since each record is what `read_line` gives, all that's
// proved below of a line is true of each line in a table.
pub proof fn tables_are_read_by_line(text: [u8]) {
  spec lines = text.parts('\n')

  claim if read_table<Whole>(text) returns mounts {
    mounts.size <= lines.size and every at, line in lines {
      if at < mounts.size {
        read_line<Whole>(line) == mounts[at]
      } else {
        at == lines.size - 1 and line.is_empty()
      }
    }
  }
}

// A table is refused with the very error that `read_line` gives for its first bad line.
pub proof fn tables_fail_by_line(text: [u8]) {
  spec lines = pieces.pieces_of(text, '\n')

  claim if read_table<Whole>(text) fails error {
    1 <= error.line_number <= lines.size
      and read_line<Whole>(lines[error.line_number - 1], error.line_number) fails own
      and own == error
      and every at in 0..error.line_number - 1 { read_line<Whole>(lines[at], at + 1) succeeds }
  }
}

// A path that's just a dash would be taken for the end of the tags.
spec fn escaped_path(path: [u8]) -> [u8] {
  if path == "-" { `\055`.bytes } else { octal.escaped(path, "") }
}

spec fn has_paths(line: [u8], whole: Whole) -> Bool {
  words = line.parts(' ')
  not line.has('\n')
    and words.size >= 10
    and words[3] == escaped_path(whole.root)
    and words[4] == escaped_path(whole.mount_point)
    and words[words.size - 3] == escaped_path(whole.fs_type)
    and words[words.size - 2] == escaped_path(whole.source)
}

// Whatever a path holds, it stays in its own column of its own line.
pub proof fn paths_are_escaped(whole: Whole) {
  claim if write_line(whole) returns line { has_paths(line, whole) }

  if write_line(whole) returns line {
    paths_are_spelled(line, whole)
    three_words_follow_the_dash(line, whole)
  }
}

proof fn paths_are_spelled(line: [u8], whole: Whole) {
  require record.spells(line, whole)

  claim cell_of(line, :root) == escaped_path(whole.root)
  claim cell_of(line, :mount_point) == escaped_path(whole.mount_point)
  claim cell_of(line, :fs_type) == escaped_path(whole.fs_type)
  claim cell_of(line, :source) == escaped_path(whole.source)
}

proof fn three_words_follow_the_dash(line: [u8], whole: Whole) {
  require record.spells(line, whole)

  claim dash_of(line) == line.parts(' ').size - 4

  options_are_a_word(whole.super_options)
  prove cell_of(line, :super_options) is some(word) and not word.has(' ')
}

spec fn number_in(line: [u8], column: Column) -> Int? {
  parsed_int(try cell_of(without_end(line), column))
}

// A field can't hold a number outside its range, so this says that a line which has one is refused.
pub proof fn numbers_are_exact(line: [u8]) {
  claim if read_line<Whole>(line) returns whole {
    number_in(line, :mount_id) == whole.mount_id
      and number_in(line, :parent_id) == whole.parent_id
      and number_in(line, :major) == whole.major
      and number_in(line, :minor) == whole.minor
      and number_in(line, :shared) == whole.shared
      and number_in(line, :master) == whole.master
      and number_in(line, :propagate_from) == whole.propagate_from
  }

  claim if read_line<Partial>(line) returns partial {
    number_in(line, :mount_id) == partial.id
      and number_in(line, :minor) == partial.minor
      and number_in(line, :master) == partial.master
  }
}

spec fn text_in(line: [u8], column: Column) -> [u8]? {
  octal.unescaped(try cell_of(without_end(line), column))
}

// However the line spells it, a text is its own column with the escapes undone.
pub proof fn texts_are_unescaped(line: [u8]) {
  claim if read_line<Whole>(line) returns whole {
    text_in(line, :root) == whole.root
      and text_in(line, :mount_point) == whole.mount_point.bytes
      and text_in(line, :fs_type) == whole.fs_type.bytes
      and text_in(line, :source) == whole.source.bytes
  }

  claim if read_line<Partial>(line) returns partial {
    text_in(line, :mount_point) == partial.target.bytes
  }
}

// The kernel escapes more than `write_line` does, such as a `#` in a source.
pub proof fn more_may_be_escaped(line: [u8], source: [u8], also_escaped: [u8]) {
  require cell_of(without_end(line), :source) == octal.escaped(source, also_escaped)

  claim if read_line<Whole>(line) returns whole { whole.source.bytes == source }

  texts_are_unescaped(line)
  octal.escaping_reads_back(source, also_escaped)
}

pub data Options { options: List<Text>, super_options: List<Text> }
pub data ByteOptions { options: List<List<u8>>, super_options: List<List<u8>> }

// No escape or quote can forge an option or hide one.
pub proof fn options_end_at_commas(line: [u8]) {
  claim if read_line<Options>(line) returns mount {
    cell_of(without_end(line), :options) is some(word)
      and has_options(word, mount.options)
      and cell_of(without_end(line), :super_options) is some(super_word)
      and has_options(super_word, mount.super_options)
  }

  claim if read_line<ByteOptions>(line) returns mount {
    cell_of(without_end(line), :options) is some(word)
      and has_options(word, mount.options)
      and cell_of(without_end(line), :super_options) is some(super_word)
      and has_options(super_word, mount.super_options)
  }
}

// `has_options` sees an option through `to_bytes`, as the code does, so a slip there would hide.
pub proof fn options_are_their_bytes(text: Text, bytes: List<u8>) {
  claim MountOption.to_bytes<Text>(text) == text.bytes
    and MountOption.to_bytes<List<u8>>(bytes) == bytes
}

pub proof fn options_read_back(texts: Options, bytes: ByteOptions) {
  claim read_line<Options>(write_line(texts)) == texts
  claim read_line<ByteOptions>(write_line(bytes)) == bytes
}

// No option can get a line refused, so none can stop a table from being read.
pub proof fn options_may_be_any_bytes(line: [u8]) {
  claim (read_line<ByteOptions>(line) succeeds) == is_well_formed(without_end(line))
}

spec fn are_same(texts: [Text], bytes: [List<u8>]) -> Bool {
  texts.size == bytes.size and every at in 0..texts.size { texts[at].bytes == bytes[at] }
}

// A line has the same options whichever type they're read as, SELinux labels included.
pub proof fn both_types_agree(line: [u8]) {
  claim if read_line<Options>(line) returns texts and read_line<ByteOptions>(line) returns bytes {
    are_same(texts.options, bytes.options) and are_same(texts.super_options, bytes.super_options)
  }

  lists_agree(cell_of(without_end(line), :options) else [])
  lists_agree(cell_of(without_end(line), :super_options) else [])
}

proof fn lists_agree(word: [u8]) {
  claim if options.read<Text>(word) returns texts and options.read<List<u8>>(word) returns bytes {
    are_same(texts, bytes)
  }
}

pub data Tags { shared: Int?, master: Int?, propagate_from: Int?, unbindable: Bool }

spec fn has_tag(words: [[u8]], name: [u8], number: Int?) -> Bool {
  found = words.filter(word => word.cut(':').0 == name)
  if number is none {
    found.size == 0
  } else {
    found.size == 1 and parsed_int(found[0].cut(':').1 else []) == number
  }
}

spec fn are_among(tags: Tags, words: [[u8]]) -> Bool {
  has_tag(words, "shared", tags.shared)
    and has_tag(words, "master", tags.master)
    and has_tag(words, "propagate_from", tags.propagate_from)
    and tags.unbindable == words.any(word => word.cut(':').0 == "unbindable")
}

// The tags that are read are just those between the six fixed words and the first lone dash.
pub proof fn tags_stand_before_the_dash(line: [u8], front: [u8]) {
  require line.starts_with(front + " - "), not front.parts(' ').has("-")

  claim if read_line<Tags>(line) returns tags { are_among(tags, front.parts(' ')[6..]) }

  tags_are_read(line)
  tags_are_in_front(without_end(line), front)
}

// Two lines that differ only past a lone dash have the same tags.
pub proof fn the_rest_makes_no_tag(line: [u8], other: [u8], front: [u8]) {
  require line.starts_with(front + " - "), other.starts_with(front + " - ")

  claim if read_line<Tags>(line) returns tags and read_line<Tags>(other) returns others {
    tags == others
  }

  tags_are_read(line)
  tags_are_read(other)
  tags_are_in_front(without_end(line), front)
  tags_are_in_front(without_end(other), front)
}

proof fn tags_are_read(line: [u8]) {
  claim if read_line<Tags>(line) returns tags {
    dash_of(without_end(line)) >= 6 and are_among(tags, tags_of(without_end(line)))
  }
}

proof fn tags_are_in_front(line: [u8], front: [u8]) {
  require line.starts_with(front + " - ")

  claim dash_of(line) == dash_of(front) and tags_of(line) == tags_of(front)

  rest = line[front.size + 3..]
  prove line == front + [' '] + ("-" + [' '] + rest)
  prove line.parts(' ') == front.parts(' ') + ["-"] + rest.parts(' ')
}
