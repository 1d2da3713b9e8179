# Notes

## Rules that always hold
1. My values fill an array, or a slice of it, with the first index changing fastest.
2. A later assignment wins only for the elements that it sets.
3. An empty slot leaves the earlier value alone.
4. A value that would run past the bounds is refused, and I'm told where it is.
5. Each element names the line that its value came from, and every overwritten assignment is reported.
6. The compact text gives exactly the values that my text did, and names the assignment behind each.
7. No text, however damaged, crashes the launcher.
8. If a line of values ends up outside its group, I'm told where it is.
9. No declaration's rank crashes the launcher.

## Other rules
- A group that appears twice is one group, and its assignments apply in order. A model that reads
  each copy as a record of its own needs a call for each copy.
- `a(3) = 1, 2, 3` goes on in array order, up to the array's last element. `a(3:3) = 1, 2` is refused.
- A group that wasn't declared is refused, so that a misspelled one isn't lost.
- The compact text sets each element once at most, even where that makes it longer than the original,
  so that each element has one line to look at.
- Empty slots may go past the end of an array, since they set nothing.
- A slice's end may lie outside the bounds if its stride selects no index there. A slice that selects
  nothing, such as `a(::-1)`, is refused.
- A string that's too long for its variable is refused, and not cut short. Trailing blanks don't count.
- A number that's too large for its type is refused. A real that's too small rounds, possibly to zero.
- A logical is `T`, `F`, `true` or `false`, with or without dots. Other words that start with T or F
  are refused.
- Prose between groups is skipped, but a line there that looks like an assignment is refused, even if
  its `=` is on a later line. One that has nothing but values, such as `'dt = 1'`, is refused as values.
- Outside a group, `Inf`, `NaN`, `T` and `true` are values too, so a title of just such a word is
  refused. Values that follow an end mark on their line, as in `&end 3, 4`, are skipped as prose, and
  so are those beside a no-break space, or before a zero byte that ends their line.
- A line, and so a comment, ends at LF, CR LF or CR alone. Columns don't count a byte order mark.
- UTF-16 and UTF-32 are refused, as is any prose with a zero byte before the end of its line.
- On the line that ends a group, only a comment or another group may follow, so `dt = 1/3` is refused.
- A lone `&` in a group is refused. It neither continues a line nor ends the group.
- Setting an element again counts as an overwrite even if its value stays the same.
- The compact text has groups in the order that they first appear, and variables in the declared order.
