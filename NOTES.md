# Notes

## Rules that must always hold
1. A record that I write reads back as the same record, whatever bytes it holds, carriage returns
   and all.
2. Spaces, tabs, newlines and backslashes in a path are written as three-digit octal escapes, so no
   path can add a column or a line.
3. The tags end at the lone dash. Nothing past it is ever taken as a tag.
4. A number that's outside my field's range is refused, and never wrapped or truncated.
5. When a line won't read, my program doesn't crash. I'm told which line, and which field unless the
   problem is with the line or the record as a whole.
6. An escaped comma never begins an option, whatever type I read the options as, and also after I write
   them and read them again.
7. If I follow a plan, each step's mount point leads to that very mount, which has no children left and
   is inside the folder.
8. No list or path crashes or hangs my program, whatever I ask of a tree, even with 100,000 mounts,
   stacked or side by side.
9. A memory policy takes in the whole node list that the kernel prints, unless that was printed cut
   short. It never takes in a part that isn't a node, such as `noswap`.
10. I'm told of every mount that README.md's rule puts at risk, and of no other.
11. A table whose lines have no carriage returns gives the same records when each newline becomes CR LF.

## Other rules
- Every line needs all of its columns, so a blank line in a table is refused. Only the values that the
  record has fields for are checked.
- Single spaces separate the columns, so a column can be empty, as the kernel's source can.
- The super options take the rest of the line, spaces and all.
- Unknown tags are ignored. A known tag that's given twice is refused.
- A number may have a sign or leading zeros. A negative one is accepted if the field's type allows it.
- A backslash that begins no escape stands for itself.
- A value that's just `-` is written as `\055`, so a written line has only one lone dash.
- An option's double quotes are written as escapes.
- A comma at the end of a column of options begins no option.
- An SELinux label is a quoted `context`, `fscontext`, `defcontext` or `rootcontext`, whose second quote
  ends the option. Any other quoted text is split at its commas.
- A record can't `skip` a field, or have two fields for one column.
- An error names the column if the record has no field for it.
- An error for a record's own `where` names a field just if that rule is a range on one field.
- The text of a `ReadError` or a `PathError` shows each control character as U+FFFD. Its `line` or `path`
  has the real bytes.
- A top on `/` has its turn before the other tops, as it has the fewest names. So a plan never counts it
  as the only top because the others would be gone, and it leaves all that's inside it.
- If a record lacks several of a tree's columns, the build names the first of `mount_id`, `parent_id` and
  `mount_point`. For `at_risk`, it's the first of `root`, `shared`, `master` and `propagate_from`.
