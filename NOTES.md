# Notes

## Open questions
- SPEC.md has a record hold only some columns, yet be written as a whole line. The columns that it
  lacks are written as `0` or `none`, so reading and then writing loses them. Should a caller be able
  to rewrite some columns of an existing line and keep the rest?

## Rules that must always hold
1. A record that I write reads back as the same record.
2. Spaces, tabs, newlines and backslashes in a path are written as three-digit octal escapes, so no
   path can add a column or a line.
3. The tags end at the lone dash. Nothing past it is ever taken as a tag.
4. A number that's outside my field's range is refused, and never wrapped or truncated.
5. When a line won't read, I'm told which line and which field, and my program doesn't crash.
