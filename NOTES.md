# Notes

## Rules that always hold
1. My values fill an array, or a slice of it, with the first index changing fastest.
2. A later assignment wins only for the elements that it sets, and an empty slot sets none.
3. A value that would run past the bounds is refused, and I'm told where it is.
4. Each element names the line that its value came from, and every overwritten assignment is reported.
5. An assignment changes only its own record. No record takes a value from another, and no overwrite
   joins two.
6. If a line of values, or of whole values and then an assignment, ends up outside its group, I'm told
   where it is, whatever its strings hold and whichever blanks it uses.
7. Read with the same declarations and list, the compact text gives the same records as my text, in the
   same order and with exactly the same values. It names the assignment behind each value.
8. No line of the compact text is longer than 80 bytes, so long as my names have at most 63 characters.
9. If the assignments behind a one-dimensional array's elements form a pattern with a period of up to
   300, which repeats 100 times or more, its compact text has at most two slices for each index of
   that period.
10. No text, however damaged, and no declaration's rank crashes the launcher.
11. A launcher that does as README.md says survives a stopped call, and neither leaks memory nor
    touches any that's been freed.

## Other rules
These are the ones that neither SPEC.md nor README.md gives.

### Lines and groups
- A blank is a space, a tab, a vertical tab or a form feed, inside a group or out.
- A line, and so a comment, ends at LF, CR LF or CR alone. Columns don't count a byte order mark that
  begins the text.
- On the line that ends a group, only a comment or another group may follow, so `dt = 1/3` is refused.
- A lone `&` in a group is refused. It neither continues a line nor ends the group.

### Assignments
- `a(3:3)` is a slice, so its values don't go on as those of `a(3)` do, and `a(3:3) = 1, 2` is refused.
- Empty slots may go past the end of an array, since they set nothing.
- A slice's end may lie outside the bounds if its stride selects no index there. A slice that selects
  nothing, such as `a(::-1)`, is refused.
- A number that's too large for its type is refused. A real that's too small rounds, possibly to zero.
- A logical is `T`, `F`, `true` or `false`, with or without dots. Other words that start with T or F
  are refused.
- Setting an element again counts as an overwrite even if its value stays the same, as a key's does.

### Text outside the groups
- UTF-16 and UTF-32 are refused, as is any prose with a zero byte before the end of its line.
- A line that looks like an assignment is refused even if its `=` is on a later line. One that has
  nothing but values, such as `'dt = 1'`, is refused as values.
- `Inf`, `NaN`, `T` and `true` are values too, so a title of just such a word is refused. Values beside
  a no-break space, or before a zero byte that ends their line, are skipped as prose.
- A line that begins with `&end` doesn't begin with values or a stray `/`. So `&end 3, 4` and
  `&end / &d /` are skipped, and in `&end 'a!' dt = 1` the `!` starts a comment.

### Records
- The list of repeating groups is checked after the declarations, and before the text.
- An array of one element isn't a scalar, so it can't be a key variable.
- An unset key variable is named as the list spells it.
- If a group has no records, record 0's elements are all unset. A name that isn't a declared group has
  no records.

### The compact text
- A record's variables are in the declared order.
- A name stays with its `(` or ` =`. If not even the first subscript fits beside it, the line breaks
  after the `(`.
- A string is broken if it would end past column 79 even on a new line, whether or not a comma follows.
  It starts on a new line, and fills each but its last to column 80. A line stops short of that so as
  not to split a doubled quote or a UTF-8 character, or to put the closing quote in column 80.
