// A memory policy, whose nodes are separated by bare commas.

import mountinfo { read_line, write_line }
import ./option_columns { Bytes, Texts, as_bytes, column_of, options_in }

test "a node list is one option, in either column, as text or bytes, for any filesystem" {
  column = "rw,size=1024k,mpol=bind:0,2-3,5,noswap"
  expected: List<Text> = ["rw", "size=1024k", "mpol=bind:0,2-3,5", "noswap"]
  line = "36 35 0:40 / /scratch {column} - {each("tmpfs", "ext4")} tmpfs {column}"

  texts = read_line<Texts>(line)
  expect texts.options == expected and texts.super_options == expected

  bytes = read_line<Bytes>(line)
  expect bytes.options == as_bytes(expected)
  expect bytes.super_options == bytes.options

  expect write_line(texts) == line.bytes and write_line(bytes) == line.bytes
}

test "a policy's mode may have flags or a space" {
  expect options_in("mpol=interleave=static:0-1,4") == ["mpol=interleave=static:0-1,4"]
  expect options_in(each("rw,mpol=prefer (many):0,2", `rw,mpol=prefer\040(many):0,2`))
    == ["rw", "mpol=prefer (many):0,2"]
}

test "a node's size and order don't matter" {
  policy = "mpol=bind:9-0,{"9".repeat(30)},007,007"
  expect options_in(policy) == [policy]
}

test "what only looks like a node list is split at every comma, and written as it was" {
  column = each(
    "mpol=local,2",
    "mpol=bind:,2",
    "mpol=bind:x,2",
    "xmpol=bind:0,2",
    "mpol=bind:0,32bitinode",
    "mpol=bind:0,2-",
    "mpol=bind:0,-2",
    "mpol=bind:0,1-2-3",
    "mpol=bind:0,,2",
    "mpol=bind:0:1,2",
    "rw,size=4k,2",
  )
  expect options_in(column) == column.split(',').map(part => "{part}")
  expect column_of(options_in(column)) == column
}

test "a policy ends at the first part that isn't a node" {
  expect options_in("mpol=bind:0,2,ro,4") == ["mpol=bind:0,2", "ro", "4"]
  expect options_in("mpol=bind:0,2,mpol=bind:1,3,") == ["mpol=bind:0,2", "mpol=bind:1,3"]
}

test "a policy is found before escapes are undone" {
  expect options_in(`mpol=bind:0\0542`) == ["mpol=bind:0,2"]
  expect options_in(`mpol=bind:0\0542\054ro`) == ["mpol=bind:0,2,ro"]
  expect options_in(`mpol=bind:0\0542,3`) == ["mpol=bind:0,2", "3"]
  expect options_in(each(`\155pol=bind:0,2`, `mpol=bind\0720,2`, `mpol=bind:0,\062`))
    == ["mpol=bind:0", "2"]
}

test "a label is one option, whatever is in it or after it" {
  expect options_in(`context="u:r:t:s0:c1,c2",mpol=bind:0,2`)
    == [`context="u:r:t:s0:c1,c2"`, "mpol=bind:0,2"]
  expect options_in(`context="a,mpol=bind:0,2",7`) == [`context="a,mpol=bind:0,2"`, "7"]
}

test "a node that's an option of its own isn't written into the policy before it" {
  options: List<Text> = ["mpol=bind:0", "22-3", "4"]
  expect column_of(options) == `mpol=bind:0,\0622-3,4`
  expect options_in(`mpol=bind:0,\0622-3,4`) == options
}

test "a policy's node list is written with bare commas" {
  column = each("mpol=interleave=static:0-1,4", "mpol=bind:0,2,ro,4", "mpol=bind:0,2,mpol=bind:1,3")
  expect column_of(options_in(column)) == column
  expect column_of(options_in(`mpol=bind:0\0542`)) == "mpol=bind:0,2"
  expect column_of(["mpol=bind:0,2", "3"]) == `mpol=bind:0,2,\063`
}

test "what's before a policy's colon is escaped like any option" {
  expect column_of(["rw", "mpol=prefer (many):0,2"]) == `rw,mpol=prefer\040(many):0,2`
  expect column_of([`mpol=a,ro,"b\:0,2`]) == `mpol=a\054ro\054\042b\134:0,2`
}

test "every comma is escaped in an option that isn't a whole policy" {
  option = each(
    "mpol=bind:0,2,ro",
    "mpol=bind:0,2,",
    "mpol=bind:0,,2",
    "mpol=bind:,2",
    "mpol=bind:0:1,2",
    "mpol=local,2",
    "xmpol=bind:0,2",
    "0,2",
  )
  expect column_of([option, "4"]) == "{option.replace(",", `\054`)},4"
}

test "a policy of 100,000 nodes is read, and written as it was" {
  policy = "mpol=bind:{List.filled_by(100_000, at => "{2 * at}").join(",")}"
  expect policy.ends_with(",199998") and options_in("rw,{policy}") == ["rw", policy]
  expect column_of(["rw", policy]) == "rw,{policy}"
}
