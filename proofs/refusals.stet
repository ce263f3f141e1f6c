// Which lines are refused, and what the error says of them.

part of proved

spec fn is_bad_number(cell: [u8]?, low: Int, high: Int, problem: Problem) -> Bool {
  word = cell else return false
  number = parsed_int(word) else return problem is :not_a_number
  not (low <= number <= high)
    and problem is :out_of_range(range)
    and range.low == low
    and range.high == high
}

spec fn is_bad_text(cell: [u8]?, problem: Problem) -> Bool {
  cell is some(word) and octal.unescaped(word).utf8() is none and problem is :not_utf8
}

// The column's value has this problem, by the types that Whole declares.
spec fn is_bad_for_whole(column: Column, cell: [u8]?, problem: Problem) -> Bool {
  opaque

  match column {
    :mount_id | :shared => is_bad_number(cell, 1, 999_999, problem)
    :parent_id => is_bad_number(cell, 0, u64.max_value(), problem)
    :major => is_bad_number(cell, 0, 4095, problem)
    :minor => is_bad_number(cell, 0, 255, problem)
    :master => is_bad_number(cell, Int.min_value(), Int.max_value(), problem)
    :propagate_from => is_bad_number(cell, 0, u32.max_value(), problem)
    :mount_point => is_bad_text(cell, problem)
      or (problem is :breaks_rule(_)
        and cell is some(word)
        and not octal.unescaped(word).starts_with("/"))
    :fs_type | :source => is_bad_text(cell, problem)
    :options => any option in options.split(cell else []) { is_bad_text(option, problem) }
    :root | :unbindable | :super_options => false
  }
}

// The column's value has this problem, by the types that Partial declares.
spec fn is_bad_for_partial(column: Column, cell: [u8]?, problem: Problem) -> Bool {
  opaque

  match column {
    :mount_id => is_bad_number(cell, i32.min_value(), i32.max_value(), problem)
    :minor => is_bad_number(cell, -32_768, 32_767, problem)
    :master => is_bad_number(cell, -128, 127, problem)
    :mount_point => is_bad_text(cell, problem)
    else => false
  }
}

spec fn partial_column(name: Str) -> Column? {
  match name {
    "id" => :mount_id
    "target" => :mount_point
    "mount_id" | "mount_point" => none
    else => Column.from_name(name)
  }
}

// An error names a field that really has the problem, so a good line is never refused.
pub proof fn errors_name_the_bad_field(line: [u8]) {
  claim if read_line<Whole>(line) fails error {
    if error.field is some(name) {
      Column.from_name(name) is some(column)
        and (is_at_fault(without_end(line), column, error.problem)
          or is_bad_for_whole(column, cell_of(without_end(line), column), error.problem))
    } else {
      is_at_fault(without_end(line), none, error.problem)
    }
  }

  if record.read<Whole>(without_end(line)) fails fault and fault.column is some(column) {
    refusals_are_right(column, cell_of(without_end(line), column), fault.problem)
  }
}

// A field with a name of its own is reported by that name, and a record's own rule by none.
pub proof fn errors_use_the_records_names(line: [u8]) {
  claim if read_line<Partial>(line) fails error {
    if error.field is some(name) {
      partial_column(name) is some(column)
        and (is_at_fault(without_end(line), column, error.problem)
          or is_bad_for_partial(column, cell_of(without_end(line), column), error.problem))
    } else {
      is_at_fault(without_end(line), none, error.problem)
        or breaks_partials_rule(without_end(line), error.problem)
    }
  }

  rule_is_broken(without_end(line))
  if record.read<Partial>(without_end(line)) fails fault and fault.column is some(column) {
    refusals_are_right(column, cell_of(without_end(line), column), fault.problem)
  }
}

spec fn breaks_partials_rule(line: [u8], problem: Problem) -> Bool {
  problem is :breaks_rule(_)
    and parsed_int(cell_of(line, :mount_id) else []) is some(id)
    and parsed_int(cell_of(line, :minor) else []) == id
}

// No text or record can crash or hang a call, or the printing of its error.
pub fn make_every_call(text: [u8], wholes: [Whole], partials: [Partial], lists: [ByteOptions]) {
  claim never panics
  claim terminates

  make_calls(text, wholes)
  make_calls(text, partials)
  make_calls(text, lists)
}

// Each call is made whatever became of the others, so that the claims cover all of its inputs.
fn make_calls<R: Record>(text: [u8], mounts: [R]) {
  _ = read_line<R>(text) catch error { _ = "{error}" }
  _ = read_table<R>(text) catch error { _ = "{error}" }
  _ = write_table(mounts)
  for mount in mounts { _ = write_line(mount) }
}

proof fn rule_is_broken(line: [u8]) {
  claim if record.read<Partial>(line) fails fault and fault.problem is :breaks_rule(_) {
    fault.column is none and breaks_partials_rule(line, fault.problem)
  }
}

proof fn refusals_are_right(column: Column, cell: [u8]?, problem: Problem) {
  spec is_given = cell is not none or tag_columns.has(column)

  claim if is_given and record.refuses<Whole>(column, cell, problem) {
    is_bad_for_whole(column, cell, problem)
  }

  claim if is_given and record.refuses<Partial>(column, cell, problem) {
    is_bad_for_partial(column, cell, problem)
  }

  cases column
}
