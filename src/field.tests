// A type that can't hold options passes, since no record with it there is ever built.
fn copy_is_safe<F: Field>(column: Str) -> Bool {
  not F.can_hold(:options) or F.from_cell(column.bytes).to_cell() == column.bytes
}

type Name = distinct Text

test "copying a column of options adds none, whatever type holds it" {
  column = `rw,lowerdir=/a\054ro,upperdir=/u`
  expect copy_is_safe<List<Text>>(column) and copy_is_safe<List<List<u8>>>(column)
  expect copy_is_safe<Text>(column)
  expect copy_is_safe<List<u8>>(column)
  expect copy_is_safe<Name>(column)
}
