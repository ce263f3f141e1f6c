// Walks a caller's record, and pairs each of its fields with a column.

import type_parts { Refused, Unmet }
import ./cells { Cells }
import ./column { Column }
import ./field { Field }
import ./line { Fault, Line, cell_of, is_at_fault, is_well_formed }
import ./problem { Problem }
import ./rules

pub data Binding { field: Text, column: Column }

pub trait Record: Owned reads, builds {
  note Column

  // One for each field, in the order that they're declared.
  internal const bindings: List<Binding>

  internal const has_rules: Bool

  internal spec cells(self) -> [[u8]?]

  internal to_cells(self) -> Cells
    claim result == @cells() and cells.are_words(result) and cells.end_plainly(result)

  internal column_cell(self, column: Column) -> List<u8>?

  // A field holds this column, and its type refuses this cell with this problem.
  internal spec refuses(column: Column, cell: [u8]?, problem: Problem) -> Bool

  internal from_line(line: [u8]) -> Self fails Fault
    claim if fails fault { is_explained<Self>(line, fault) }
    claim every record: Self {
      if cells.holds(line, record.cells()) { succeeds and identical(result, record) }
    }
}

pub every record of Field is Record {
  bindings = bind()
  has_rules = not Self.facts.rules.is_empty()

  // This runs as the caller's program is built, so a record that can't work stops the build.
  fn bind() -> List<Binding> fails Refused {
    var bound = List<Binding>()
    for part<F> in Self {
      column = column_for<F>(part.name, part.note, bound) catch refused {
        fail Refused { ..refused, at: part.place }
      }

      bound.push(Binding { field: part.name, column })
    }

    if Self.facts.skipped.first() is some(name) {
      fail Refused { message: "`{name}` can't be skipped, since it wouldn't read back." }
    }

    bound
  }

  fn from_line(line: [u8]) -> Self fails Fault {
    split = Line.split(line)
    Self {
      for part<F> => read_field<F>(split, Self.bindings[part.index].column)
    } catch Unmet(unmet) {
      rule = Self.facts.rules[unmet.rule]
      limited = Self.bindings.first_where(
        binding => rule.range is some(range) and range.part == binding.field
      )
      fail Fault { column: limited?.column, problem: rules.problem(rule, range: none) }
    }
  }

  spec fn refuses(column: Column, cell: [u8]?, problem: Problem) -> Bool {
    for part<F> in Self {
      if Self.bindings[part.index].column == column {
        return F.from_cell(cell) fails own and own == problem
      }
    }

    false
  }

  spec fn cells(self) -> [[u8]?] {
    var all: List<[u8]?> = Column.all.map(_ => none)
    for part in Self {
      all = all.with_item_at(Int(Self.bindings[part.index].column), self[part].cell())
    }

    all
  }

  fn to_cells(self) -> Cells {
    var written: Cells = [none; Column.all.size]
    for part in Self {
      written[Int(Self.bindings[part.index].column)] = self[part].to_cell()
    }

    written
  }

  fn column_cell(self, column: Column) -> List<u8>? {
    for part in Self {
      if Self.bindings[part.index].column == column { return self[part].to_cell() }
    }

    none
  }
}

// `bound` has the fields that come before this one.
fn column_for<F: Field>(name: Str, note: Column?, bound: [Binding]) -> Column fails Refused {
  column = note else Column.from_name(name) else {
    names = Column.all.map(known => known.name).join(", ")
    fail Refused { message: "`{name}` isn't a column. The columns are {names}." }
  }

  if not F.can_hold(column.kind) {
    fail Refused { message: "The column `{column.name}` needs {column.kind.types}." }
  }

  if bound.any(other => other.column == column) {
    fail Refused { message: "Two fields hold the column `{column.name}`." }
  }

  column
}

fn read_field<F: Field>(line: Line, column: Column) -> F fails Fault {
  F.from_cell(line.cell(column)) catch problem { fail Fault { column, problem } }
}

pub spec fn refuses<R: Record>(column: Column, cell: [u8]?, problem: Problem) -> Bool {
  R.refuses(column, cell, problem)
}

// A fault is in the line's layout, or in the cell of the column that it names, or in the record's
// own `where`.
pub spec fn is_explained<R: Record>(line: [u8], fault: Fault) -> Bool {
  if not is_well_formed(line) { return is_at_fault(line, fault.column, fault.problem) }
  (fault.column is some(column) and R.refuses(column, cell_of(line, column), fault.problem))
    or (R.has_rules and fault.problem is :breaks_rule(_))
}

pub spec fn spells<R: Record>(line: [u8], record: R) -> Bool { cells.holds(line, record.cells()) }

pub fn read<R: Record>(line: [u8]) -> R fails Fault {
  claim if fails fault { is_explained<R>(line, fault) }
  claim every record: R {
    if spells(line, record) { succeeds and identical(result, record) }
  }

  R.from_line(line)
}

pub fn write<R: Record>(record: R) -> List<u8> {
  claim spells(result, record) and not result.ends_with("\r")

  cells.join(record.to_cells())
}

// Returns none for a tag that the record lacks, or if no field holds the column.
pub fn write_cell<R: Record>(record: R, column: Column) -> List<u8>? { record.column_cell(column) }

pub fn has_field<R: Record>(column: Column) -> Bool {
  R.bindings.any(binding => binding.column == column)
}

// Returns the column's own name if no field holds it.
pub fn field_name<R: Record>(column: Column) -> Text {
  R.bindings.first_where(binding => binding.column == column)?.field else column.name
}
