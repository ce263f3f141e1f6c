import mountinfo { TreeError, make_tree, read_table }
import ./sample_tables { Renamed, chroot, host, table_of, tree_of }

fn refusal(rows: [Str]) -> Text {
  _ = tree_of(rows) catch TreeError(error) { return "{error}" }
  "none"
}

test "a table may have one top, several or none, in any order" {
  expect refusal(host) == "none" and refusal(chroot) == "none"
  expect refusal([]) == "none" and refusal(["1 1 /"]) == "none"
  expect refusal(["2 1 //a//b/", "1 1 /a/"]) == "none"
}

test "a list that isn't a tree reads, and is refused" {
  expect refusal(["1 0 /", "1 0 /a", "3 1 none"]) == "line 3: mount_point doesn't begin with /"
  expect refusal(["1 0 /", "2 1 /a/.."]) == "line 2: mount_point has . or .. as a name"
  expect refusal(["1 0 /", "2 1 /a", "2 1 /b"])
    == "line 3: mount_id is the same as an earlier line's"
  expect refusal(["1 0 /", "3 2 /a/b"])
    == "line 2: parent_id isn't the first top's, so a line is missing"
  expect refusal(["1 0 /", "4 2 /a/b", "2 3 /a", "3 2 /a"])
    == "line 2: parent_id never leads to a top"
  expect refusal(["1 2 /", "2 1 /"]) == "line 1: parent_id never leads to a top"
  expect refusal(["1 0 /", "3 2 /ab", "2 1 /a"])
    == "line 2: mount_point is outside its parent's mount point"
}

test "the whole list is checked for each problem before the next" {
  rows = ["1 0 /a", "2 1 /b", "3 4 /a", "4 3 /a", "5 9 /a", "5 1 /a", "7 1 a"]
  expect tree_of(rows) fails TreeError { line_number: 7, problem: :bad_path(:not_absolute), .. }
  expect tree_of(rows[..6]) fails TreeError { line_number: 6, problem: :repeated_id, .. }
  expect tree_of(rows[..5]) fails TreeError { line_number: 5, problem: :missing_parent, .. }
  expect tree_of(rows[..4]) fails TreeError { line_number: 3, problem: :parent_cycle, .. }
  expect tree_of(rows[..2]) fails TreeError { line_number: 2, problem: :outside_parent, .. }
}

fn renamed_refusal(rows: [Str]) -> (Int, Text)? {
  _ = make_tree(read_table<Renamed>(table_of(rows))) catch TreeError(error) {
    return (error.line_number, error.field)
  }

  none
}

test "ids are compared as numbers, and an error has the record's name for the field" {
  expect renamed_refusal(["18446744073709551615 1 /a", "2 -1 /a/b"]) == (2, "up")
  expect renamed_refusal(["255 1 /a", "2 -1 /a/b"]) == (2, "up")
  expect renamed_refusal(["007 0 /a", "2 +7 /a/b"]) is none
  expect renamed_refusal(["007 0 /a", "7 0 /b"]) == (2, "id")
  expect renamed_refusal(["1 0 a"]) == (1, "target")
}
