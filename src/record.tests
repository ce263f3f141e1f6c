fn refusal<F: Field>(name: Str, note: Column? = none, bound: [Binding] = []) -> Text {
  _ = column_for<F>(name, note, bound) catch refused { return refused.message }
  "none"
}

expect column_for<Text>("source", none, []) == :source
expect column_for<Text>("source", :root, []) == :root

expect refusal<Text>("target").starts_with("`target` isn't a column. The columns are mount_id, ")

test "a field's type has to suit its column" {
  expect refusal<Text>("major") == "The column `major` needs an integer type."
  expect refusal<Int?>("major") == "The column `major` needs an integer type."
  expect refusal<Int>("shared")
    == "The column `shared` needs an optional integer type, such as Int?."
  expect refusal<Text?>("shared") == refusal<Int>("shared")
  expect refusal<List<Text>>("root") == "The column `root` needs Text or List<u8>."
  expect refusal<Bool>("options") == "The column `options` needs List<Text> or List<List<u8>>."
  expect refusal<Int?>("unbindable") == "The column `unbindable` needs Bool."
}

fn columns_for<F: Field>() -> Text {
  Column.all.map(column => column.name).filter(name => refusal<F>(name) == "none").join(" ")
}

type Group = u8 where it > 0
type Label = distinct Text

test "each type fits just the columns that README.md gives it" {
  expect columns_for<Int>() == "mount_id parent_id major minor"
  expect columns_for<Int?>() == "shared master propagate_from"
  expect columns_for<Text>() == "root mount_point fs_type source"
  expect columns_for<List<Text>>() == "options super_options"
  expect columns_for<Bool>() == "unbindable"
  expect columns_for<Text?>() == ""

  expect columns_for<List<u8>>() == columns_for<Text>()
  expect columns_for<List<List<u8>>>() == columns_for<List<Text>>()
  expect columns_for<Label>() == columns_for<Text>()
  expect columns_for<Group>() == columns_for<Int>()
  expect columns_for<Group?>() == columns_for<Int?>()
}

test "a column has at most one field" {
  expect refusal<Text>("path", :root, [Binding { field: "root", column: :root }])
    == "Two fields hold the column `root`."
}
