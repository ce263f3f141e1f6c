// Walks a caller's record, and pairs each of its fields with a column.

import type_parts { Refused, Unmet }
import ./cells { Cells }
import ./column { Column }
import ./field { Field }
import ./line { Fault, Line }
import ./rules

pub data Binding { field: Text, column: Column }

pub trait Record: Owned reads, builds {
  note Column

  // One for each field, in the order that they're declared.
  internal const bindings: List<Binding>

  internal from_line(line: Line) -> Self fails Fault
  internal to_cells(self) -> Cells
}

pub every record of Field is Record {
  bindings = bind()

  fn bind() -> List<Binding> fails Refused {
    var bound = List<Binding>()
    for part<F> in Self {
      column = part.note else Column.from_name(part.name) else {
        names = Column.all.map(each => each.name).join(", ")
        fail Refused {
          message: "`{part.name}` isn't a column. The columns are {names}.",
          at: part.place,
        }
      }

      if not F.can_hold(column.kind) {
        fail Refused {
          message: "The column `{column.name}` needs {column.kind.types}.",
          at: part.place,
        }
      }

      if bound.any(other => other.column == column) {
        fail Refused { message: "Two fields hold the column `{column.name}`.", at: part.place }
      }

      bound.push(Binding { field: part.name, column })
    }

    if Self.facts.skipped.first() is some(name) {
      fail Refused { message: "`{name}` can't be skipped, since it wouldn't read back." }
    }

    bound
  }

  fn from_line(line: Line) -> Self fails Fault {
    Self {
      for part<F> => read_field<F>(line, Self.bindings[part.index].column)
    } catch Unmet(unmet) {
      rule = Self.facts.rules[unmet.rule]
      limited = Self.bindings.first_where(
        binding => rule.range is some(range) and range.part == binding.field
      )
      fail Fault { column: limited?.column, problem: rules.problem(rule, range: none) }
    }
  }

  fn to_cells(self) -> Cells {
    var written: Cells = [none; Column.all.size]
    for part in Self {
      written[Int(Self.bindings[part.index].column)] = self[part].to_cell()
    }

    written
  }
}

fn read_field<F: Field>(line: Line, column: Column) -> F fails Fault {
  F.from_cell(line.cell(column)) catch problem { fail Fault { column, problem } }
}

pub fn read<R: Record>(line: [u8]) -> R fails Fault { R.from_line(Line.split(line)) }

pub fn write<R: Record>(record: R) -> List<u8> { cells.join(record.to_cells()) }

// Returns the column's own name if no field holds it.
pub fn field_name<R: Record>(column: Column) -> Text {
  R.bindings.first_where(binding => binding.column == column)?.field else column.name
}
