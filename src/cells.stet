// Puts a line together from its cells.

import ./column { Column, tag_columns }
import ./line { cell_of, dash_of, is_well_formed, tags_of, tags_named }
import ./line_end { can_stand_last }
import ./pieces
import ./word { is_word }

// One for each column, in order. It's none if the line is to lack that tag, or if the record has no
// field for that column.
pub type Cells = [List<u8>?; Column.all.size]

pub spec fn are_words(cells: Cells) -> Bool {
  (every cell in cells {
    if cell is some(word) { is_word(word) }
  }) and (if cells[Int(Column.major)] is some(major) { not major.has(':') })
}

// The last column has nothing that could be taken for part of the line's end.
pub spec fn end_plainly(cells: Cells) -> Bool {
  if cells[Int(Column.super_options)] is some(last) { can_stand_last(last) }
}

// The line has each cell that's given, and no tag that isn't.
pub spec fn holds(line: [u8], cells: [[u8]?]) -> Bool {
  is_well_formed(line) and cells.size == Column.all.size and every column: Column {
    if cells[Int(column)] is not none or tag_columns.has(column) {
      cell_of(line, column) == cells[Int(column)]
    }
  }
}

pub fn join(cells: Cells) -> List<u8> {
  claim if are_words(cells) { holds(result, cells) }
  claim if end_plainly(cells) { not result.ends_with("\r") }

  var words: List<List<u8>> = [
    filled(cells, :mount_id),
    filled(cells, :parent_id),
    concat([filled(cells, :major), ":", filled(cells, :minor)]),
    filled(cells, :root),
    filled(cells, :mount_point),
    filled(cells, :options),
  ]
  words.append(tag_words(cells))
  words.append([
    "-".bytes,
    filled(cells, :fs_type),
    filled(cells, :source),
    filled(cells, :super_options),
  ])
  proof if are_words(cells) {
    prove every word in words { not word.has(' ') and not word.has('\n') }
    pieces.splits_back(words, ' ')
    pieces.joining_adds_only_separators(words, ' ', '\n')
    prove dash_of(words.join(" ")) == words.size - 4
    prove tags_of(words.join(" ")) == tag_words(cells)
  }

  prove if end_plainly(cells) { not words.join(" ").ends_with("\r") } by {
    pieces.ends_with_last(words, ' ')
  }

  words.join(" ")
}

// A missing path is "none" and not "/", which a tool might go on to unmount.
fn filled(cells: Cells, column: Column) -> List<u8> {
  cells[Int(column)] else if column.kind == :number { "0".bytes } else { "none".bytes }
}

fn tag_words(cells: Cells) -> List<List<u8>> {
  claim if are_words(cells) {
    every word in result { is_word(word) }
  }

  claim every column in tag_columns {
    tags_named(result, column).size <= 1
      and tags_named(result, column).first().map(tag => tag.cut(':').1 else [])
        == cells[Int(column)]
  }

  tag_columns.filter_map(column => tag_word(column, try cells[Int(column)]))
}

fn tag_word(column: Column, value: [u8]) -> List<u8> {
  claim result.cut(':').0 == column.name.bytes and (result.cut(':').1 else []) == value
  claim if is_word(value) { is_word(result) }

  if value.is_empty() { column.name.bytes } else { concat([column.name, ":", value]) }
}
