// Reads and writes the lines of /proc/PID/mountinfo, as any record whose fields are named after
// columns, and says how those mounts cover one another.

pub module

must be proved
must only panic explicitly

import printf
import ./src/column
import ./src/line_end { without_end }
import ./src/pieces
import ./src/problem
import ./src/record
import ./src/tree/flaw { column_of }
import ./src/tree/from_record
import ./src/tree/hierarchy { Hierarchy }
import ./src/tree/path { names_of, problem_with }
import ./src/tree/risk
import ./src/tree/specs/plans
import ./src/tree/specs/refusals
import ./src/tree/specs/risks
import ./src/tree/specs/walk

// Any `data` record is one. A line such as `Mount is Record { target as :mount_point }` gives a
// field a name of its own.
pub trait Record = record.Record

pub type Column = column.Column
pub type Kind = column.Kind
pub type PathProblem = path.PathProblem
pub type Problem = problem.Problem
pub type Range = problem.Range
pub type TreeProblem = flaw.TreeProblem

pub data ReadError {
  line_number: Int,  // This counts from 1.
  line: List<u8>,
  // The record's field, or the column's name if the record has no field for it. It's none if the
  // problem is with the line or the record as a whole.
  field: Text?,
  problem: Problem,
}

ReadError is Shown {
  fn text(self) -> Text {
    // Whoever names a mount chooses these bytes, and the kernel leaves terminal escapes in them.
    line = printf.replace_control_chars(@line.utf8_lossy())
    "line {@line_number}: {@field else "the line"} {@problem}: {line}"
  }
}

// Reads one line, with or without its end. `line_number` is only for the error.
pub fn read_line<R: Record>(line: [u8], line_number: Int = 1) -> R fails ReadError {
  claim if succeeds { reads_as(line, line_number, result) }
  claim if fails error { is_refused_with<R>(line, error) }
  claim if fails error {
    error.line_number == line_number and error.line == without_end(line)
  }

  claim every mount: R {
    if record.spells(without_end(line), mount) { succeeds and identical(result, mount) }
  }

  read_content<R>(line_end.strip(line), line_number)
}

// `content` is a line without its end.
fn read_content<R: Record>(content: [u8], line_number: Int) -> R fails ReadError {
  record.read<R>(content) catch fault {
    field = fault.column.map(column => record.field_name<R>(column))
    fail ReadError { line_number, line: content, field, problem: fault.problem }
  }
}

// Returns the line without a newline. A number that the record has no field for is written as 0, a
// tag is left out, and any other column is written as "none".
pub fn write_line<R: Record>(mount: R) -> List<u8> {
  claim record.spells(result, mount) and without_end(result) == result
  claim identical(read_line<R>(result), mount)

  record.write(mount)
}

// Reads every line, and fails at the first that won't read.
pub fn read_table<R: Record>(text: [u8]) -> List<R> fails ReadError {
  spec each_line = pieces.pieces_of(text, '\n')

  // On any text, it gives each line's record in order, or else the first bad line's own error.
  claim if succeeds { are_read_from(result, each_line) }
  claim if fails error { is_first_error<R>(error, each_line) }
  claim every mounts: [R] {
    if spells_table(text, mounts) { succeeds and identical(result, mounts) }
  }

  lines = pieces.split(text, '\n')
  var found = List<R>()
  for at, line in lines {
    invariant are_read_from(found, each_line[..at])

    // If the text was written from a table, what's been read so far is the start of that table.
    invariant every mounts: [R] {
      if spells_table(text, mounts) { identical(found, mounts[..at]) }
    }

    found.push(read_line<R>(line, line_number: at + 1))
  }

  found
}

// Ends each line with a newline.
pub fn write_table<R: Record>(mounts: [R]) -> List<u8> {
  claim spells_table(result, mounts)
  claim every line in pieces.pieces_of(result, '\n') { without_end(line) == line }

  var lines = mounts.map(mount => write_line(mount))
  lines.push([])
  proof pieces.splits_back(lines, '\n')
  lines.join("\n")
}

pub data TreeError {
  line_number: Int,  // This is the record's place in the list, counting from 1.
  field: Text,
  problem: TreeProblem,
}

TreeError is Shown {
  fn text(self) -> Text { "line {@line_number}: {@field} {@problem}" }
}

pub data PathError { path: List<u8>, problem: PathProblem }

PathError is Shown {
  fn text(self) -> Text {
    "the path {@problem}: {printf.replace_control_chars(@path.utf8_lossy())}"
  }
}

// A list of records, and how their mounts cover one another.
pub type Tree<R: Record> { mounts: List<R>, hierarchy: Hierarchy }
  claim @mounts.size == @hierarchy.mounts.size

// The record needs fields for `mount_id`, `parent_id` and `mount_point`. A list that isn't a tree
// is refused, since a table that changed while it was read would give a dangerous plan.
pub fn make_tree<R: Record>(take mounts: List<R>) -> Tree<R> fails TreeError {
  spec entries = (old mounts).map(mount => from_record.entry(mount))

  claim if succeeds {
    identical(result.mounts, old mounts)
      and refusals.are_linked(entries, result.hierarchy.mounts)
      and refusals.is_tree(entries)
  }

  claim if fails error {
    refusals.is_first_flaw(entries, error.line_number - 1, error.problem)
      and error.field == record.field_name<R>(column_of(error.problem))
  }

  hierarchy = Hierarchy(mounts.map(mount => from_record.entry(mount))) catch flaw {
    field = record.field_name<R>(column_of(flaw.problem))
    fail TreeError { line_number: flaw.at + 1, field, problem: flaw.problem }
  }

  Tree { mounts, hierarchy }
}

// Returns the mount that the kernel would reach by this path, which is text or bytes.
pub fn Tree.holder<R: Record + Copy>(self, path: [u8]) -> R? fails PathError {
  spec holder = walk.holder_of(@hierarchy.mounts, [], names_of(path))

  claim if fails error { is_refusal(path, error) } else { problem_with(path) is none }
  claim if succeeds { identical(result, @mounts.get(holder else -1)) }

  @mounts[try @hierarchy.holder(checked_path(path))]
}

// Returns the mounts that don't hold their own mount point, in list order.
pub fn Tree.hidden<R: Record + Copy>(self) -> List<R> {
  claim @are_at(walk.hidden_of(@hierarchy.mounts), result)

  @records(@hierarchy.hidden())
}

// Each mount on or below the folder is in one of these lists.
pub data Plan<R: Record> {
  steps: List<R>,  // Unmount these in order, each by its mount point.
  // These are on `/`, or their mount point won't lead to them. They're in list order.
  left: List<R>,
}

pub fn Tree.unmount_plan<R: Record + Copy>(self, folder: [u8]) -> Plan<R> fails PathError {
  spec names = names_of(folder)
  spec steps = plans.steps_of(@hierarchy.mounts, names, @hierarchy.turns.order)

  claim if fails error { is_refusal(folder, error) } else { problem_with(folder) is none }
  claim if succeeds {
    @are_at(steps, result.steps) and plans.are_safe(@hierarchy.mounts, names, steps)
  }

  claim if succeeds {
    @are_at(plans.left_of(@hierarchy.mounts, names, steps), result.left)
  }

  plan = @hierarchy.plan(checked_path(folder))
  Plan { steps: @records(plan.steps), left: @records(plan.left) }
}

// Returns the mounts outside the folder that its plan's steps could also remove, in list order. The
// record needs fields for `root`, `shared`, `master` and `propagate_from`.
pub fn Tree.at_risk<R: Record + Copy>(self, folder: [u8]) -> List<R> fails PathError {
  spec names = names_of(folder)
  spec steps = plans.steps_of(@hierarchy.mounts, names, @hierarchy.turns.order)
  spec given = @mounts.map(mount => from_record.sharing(mount))

  claim if fails error { is_refusal(folder, error) } else { problem_with(folder) is none }
  claim if succeeds {
    @are_at(risks.at_risk_of(@hierarchy.mounts, given, names, steps), result)
  }

  sharing = @mounts.map(mount => from_record.sharing(mount))
  checked = checked_path(folder)
  @records(risk.find(@hierarchy.mounts, sharing, checked, @hierarchy.plan(checked).steps))
}

fn Tree.records<R: Record + Copy>(self, positions: [Int]) -> List<R> {
  proved require every at in positions { 0 <= at < @mounts.size }
  claim @are_at(positions, result)

  positions.map(at => @mounts[at])
}

fn checked_path(given: [u8]) -> path.Path fails PathError {
  path.split(given) catch problem { fail PathError { path: given, problem } }
}

// The rest are the terms that the claims above use.

spec fn spells_table<R: Record>(text: [u8], mounts: [R]) -> Bool {
  lines = pieces.pieces_of(text, '\n')
  lines.size == mounts.size
    and every at in 0..mounts.size { record.spells(without_end(lines[at]), mounts[at]) }
}

// These two are `read_line`'s answers. They're put in terms of a line's content, so that a proof
// can compare tables whose line ends differ.
spec fn reads_as<R: Record>(line: [u8], number: Int, mount: R) -> Bool {
  read_content<R>(without_end(line), number) returns own and identical(mount, own)
}

spec fn is_refused_with<R: Record>(line: [u8], error: ReadError) -> Bool {
  read_content<R>(without_end(line), error.line_number) fails own and own == error
}

spec fn are_read_from<R: Record>(mounts: [R], lines: [[u8]]) -> Bool {
  mounts.size == lines.size
    and every at in 0..lines.size { reads_as(lines[at], at + 1, mounts[at]) }
}

spec fn is_first_error<R: Record>(error: ReadError, lines: [[u8]]) -> Bool {
  number = error.line_number
  1 <= number <= lines.size
    and is_refused_with<R>(lines[number - 1], error)
    and every at in 0..number - 1 { read_content<R>(without_end(lines[at]), at + 1) succeeds }
}

spec fn Tree.are_at(self, positions: [Int], records: [R]) -> Bool {
  records.size == positions.size and every index, at in positions {
    0 <= at < @mounts.size and identical(records[index], @mounts[at])
  }
}

spec fn is_refusal(path: [u8], error: PathError) -> Bool {
  error.path == path and error.problem == problem_with(path)
}
