# Notes

## Rules that always hold
1. My values fill an array, or a slice of it, with the first index changing fastest.
2. A later assignment wins only for the elements that it sets.
3. An empty slot leaves the earlier value alone.
4. A value that would run past the bounds is refused, and I'm told where it is.
5. Each element names the line that its value came from, and every overwritten assignment is reported.
6. The compact text gives exactly the values that my text did, and names the assignment behind each.
7. No text, however damaged, crashes the launcher.
8. If a line of values ends up outside its group, I'm told where it is.
9. No declaration's rank crashes the launcher.
10. An assignment changes only its own record. No record takes a value from another, and no overwrite
    joins two.
11. Read with the same declarations and list, the compact text gives the same records in the same
    order, with exactly the same values.
12. If I list no repeating groups, records change none of my answers, and don't slow me down.
13. No line of the compact text is longer than 80 bytes, so long as my names have at most 63 characters.
14. A compact text that fits in 80 columns with only its lists wrapped is wrapped nowhere else.
15. If a line of whole values and then an assignment ends up outside its group, I'm told where it is,
    whatever its strings hold and whichever blanks it uses.
16. A launcher that does as README.md says survives a stopped call, and neither leaks memory nor
    touches any that's been freed.
17. If the assignments behind a one-dimensional array's elements form a pattern with a period of up to
    300, which repeats 100 times or more, its compact text has at most two slices for each index of
    that period.

## Other rules
- The copies of a group that isn't listed as repeating merge into one record, in order.
- Each copy of a repeating group with no key variables is a new record, even if it's empty.
- With key variables, a copy amends the record that has its whole key, or else starts one. Its key is
  the last value that it gives each of them. Keys compare as values, and restating one is an overwrite.
- A copy is refused for its own faults first, then for an unset key variable, and then for starting a
  record beyond the limit. An unset key variable is named as the list spells it.
- The list is checked after the declarations, and before the text. It's refused for a group that's
  listed twice or has no variable, a limit below 1, or a key variable that's named twice or isn't a
  scalar integer, logical or string of its group. An array of one element isn't a scalar.
- A group's records are numbered from 0. If it has none, record 0's elements are all unset. A name
  that isn't a declared group has no records.
- `a(3) = 1, 2, 3` goes on in array order, up to the array's last element. `a(3:3) = 1, 2` is refused.
- A group that wasn't declared is refused, so that a misspelled one isn't lost.
- The compact text sets each element once at most, even where that makes it longer than the original,
  so that each element has one line to look at.
- Empty slots may go past the end of an array, since they set nothing.
- A slice's end may lie outside the bounds if its stride selects no index there. A slice that selects
  nothing, such as `a(::-1)`, is refused.
- A string that's too long for its variable is refused, and not cut short. Trailing blanks don't count.
- A number that's too large for its type is refused. A real that's too small rounds, possibly to zero.
- A logical is `T`, `F`, `true` or `false`, with or without dots. Other words that start with T or F
  are refused.
- Prose between groups is skipped, but a line there that looks like an assignment is refused, even if
  its `=` is on a later line. One that has nothing but values, such as `'dt = 1'`, is refused as values.
- Outside a group, `Inf`, `NaN`, `T` and `true` are values too, so a title of just such a word is
  refused. Values that follow an end mark on their line, as in `&end 3, 4`, are skipped as prose, and
  so are those beside a no-break space, or before a zero byte that ends their line.
- A line that begins with `&end` doesn't begin with values or a stray `/`. So `&end / &d /` is skipped,
  and in `&end 'a!' dt = 1` the `!` starts a comment.
- A blank is a space, a tab, a vertical tab or a form feed, inside a group or out.
- A line, and so a comment, ends at LF, CR LF or CR alone. Columns don't count a byte order mark that
  begins the text.
- UTF-16 and UTF-32 are refused, as is any prose with a zero byte before the end of its line.
- On the line that ends a group, only a comment or another group may follow, so `dt = 1/3` is refused.
- A lone `&` in a group is refused. It neither continues a line nor ends the group.
- Setting an element again counts as an overwrite even if its value stays the same.
- The compact text has records in the order that they first appear, and variables in the declared order.
- If not even the first subscript fits beside its name, the compact text's line breaks after the `(`.
- A name stays with its `(` or ` =`. One such as `config%dt` is a single name, for rule 13 too.
- A string is broken if it would end past column 79 even on a new line, whether or not a comma follows.
  It starts on a new line, and fills each but its last to column 80. A line stops short of that so as
  not to split a doubled quote or a UTF-8 character, or to put the closing quote in column 80.
