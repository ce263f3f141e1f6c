// The types that a record's fields can have, and how each is kept in a cell. A cell is none if the
// line lacks that tag.

import type_parts { Optional }
import ./column { Kind }
import ./line_end { can_stand_last }
import ./options { is_copy_of }
import ./problem { Problem }
import ./value { Value }
import ./word { is_word }

pub trait Field: Owned {
  else "A field can be an integer, an optional integer, Text, List<u8>, List<Text>, List<List<u8>> or Bool."

  can_hold(kind: Kind) -> Bool uses nothing

  spec cell(self) -> [u8]?

  to_cell(self) -> List<u8>?
    claim result == @cell()
    claim if result is some(word) { is_word(word) }
    // Options may be a line's last column, so `cells.end_plainly` relies on this.
    claim if Self.can_hold(:options) and result is some(word) { can_stand_last(word) }

  from_cell(cell: [u8]?) -> Self fails Problem
    claim every field: Self {
      if field.cell() == cell { succeeds and identical(result, field) }
    }
    // Whatever type may hold options, writing what it read neither adds an option nor loses one.
    claim if succeeds and Self.can_hold(:options) and cell is some(word) {
      result.cell() is some(written) and is_copy_of(written, word)
    }
}

pub Optional<T: Value> is Field {
  fn can_hold(kind: Kind) -> Bool { kind == :tag and T.kind == :number }

  spec fn cell(self) -> [u8]? { (try self).word() }
  fn to_cell(self) -> List<u8>? { (try self).to_word() }
  fn from_cell(cell: [u8]?) -> T? fails Problem { T.from_word(try cell) }
}

pub Bool is Field {
  fn can_hold(kind: Kind) -> Bool { kind == :flag }

  spec fn cell(self) -> [u8]? {
    if self { some([]) } else { none }
  }

  fn to_cell(self) -> List<u8>? {
    if self { some([]) } else { none }
  }

  fn from_cell(cell: [u8]?) -> Bool { cell is not none }
}

every other Value is Field {
  fn can_hold(kind: Kind) -> Bool { kind == Self.kind }

  spec fn cell(self) -> [u8]? { @word() }
  fn to_cell(self) -> List<u8>? { @to_word() }
  fn from_cell(cell: [u8]?) -> Self fails Problem { Self.from_word(cell else fail :missing) }
}
