# Notes

## Open questions
SPEC.md is silent on these, so each has an answer for now.
- **Is a group that appears twice one group or two records?** It's one group, and its assignments
  apply in order. A model that reads each copy as a record of its own needs a call for each copy.
- **May `a(3) = 1, 2, 3` go on past `a(3)`?** Yes, in array order up to the array's last element, as
  most Fortran compilers allow. `a(3:3) = 1, 2` is refused.
- **What happens to a group that the launcher didn't declare?** It's refused. Fortran would skip it,
  but then a misspelled group would be lost, and the compact text wouldn't be equivalent.

## Rules that always hold
1. My values fill an array, or a slice of it, with the first index changing fastest.
2. A later assignment wins only for the elements that it sets.
3. An empty slot leaves the earlier value alone.
4. A value that would run past the bounds is refused, and I'm told where it is.
5. Each element names the line that its value came from, and every overwritten assignment is reported.
6. The compact text gives exactly the values that my text did, and names the assignment behind each.
7. No text, however damaged, crashes the launcher.
