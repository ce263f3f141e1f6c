// Takes what a tree needs from a caller's record.
//
// The fields may have any types that reading allows, and the one form that those all share is the
// cell that they're written as. So a tree takes each field by way of its cell.

import type_parts { Refused }
import ../column { Column }
import ../octal
import ../record { Record, has_field, write_cell }
import ./mount { Entry, Sharing }

// Each is worked out as the caller's program is built, and only if that makes the call which needs
// it.
const tree_columns<R: Record>: [Column; 3] =
  needed_by<R, 3>("A tree", [:mount_id, :parent_id, :mount_point])

const risk_columns<R: Record>: [Column; 4] =
  needed_by<R, 4>("`at_risk`", [:root, :shared, :master, :propagate_from])

fn needed_by<R: Record, n>(user: Str, needed: [Column; n]) -> [Column; n] fails Refused {
  for column in needed {
    if not has_field<R>(column) {
      fail Refused { message: "{user} needs a field for the column `{column.name}`." }
    }
  }

  needed
}

// A cell spells a number in just one way, whatever its type, so ids can be compared by their cells.
pub fn entry<R: Record>(record: R) -> Entry {
  [id, parent_id, point] = tree_columns<R>
  Entry {
    id: cell_in(record, id),
    parent_id: cell_in(record, parent_id),
    mount_point: path_in(record, point),
  }
}

// Groups are compared by their cells, as ids are.
pub fn sharing<R: Record>(record: R) -> Sharing {
  [root, shared, master, propagate_from] = risk_columns<R>
  Sharing {
    root: path_in(record, root),
    shared: write_cell(record, shared),
    master: write_cell(record, master),
    propagate_from: write_cell(record, propagate_from),
  }
}

// A caller asks about paths that have no escapes. Undoing those that the cell was written with
// gives back the field's own bytes.
fn path_in<R: Record>(record: R, column: Column) -> List<u8> {
  octal.unescape(cell_in(record, column))
}

fn cell_in<R: Record>(record: R, column: Column) -> List<u8> {
  write_cell(record, column) else panic("only a tag's field can have no cell")
}
