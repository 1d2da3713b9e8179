# Reviews

## 2027-01-08, of b4f974e

Two bugs, both in writing the compact text for strides. Neither changes a value.

### Bugs, worst first

1. **Two strides take nearly two minutes to write.** Group `g` has the 32-bit integer `q(1:8000000)`.

       &g q(::2)=4000000*0 q(::2003)=3995*1 /

   - Right: `namelist_Reading_compact` takes a few seconds. The text is read in 0.13 s, and with
     `q(::2000)=4000*1` as the second assignment it's written in 1.9 s.
   - Seen: 110 s of processor time, for 1,999 slices in 95 KB.
   - It grows much faster than the array. The same text takes 0.7 s with 500,000 elements and a stride
     of 503, and 8.5 s with `q(1:2000000)` and `&g q(::2)=1000000*0 q(::1009)=1983*1 /`.

2. **A repeating pattern takes six times the slices that README.md allows.** Group `g` has the 32-bit
   integer `q(1:26200)`.

       &g q=26200*0 q(1::2)=13100*1 q(122::131)=200*2 /

   - Right: at most 524 slices. The period is 262, and it repeats 100 times. README.md says that
     "strides whose pattern has a period of up to a few hundred, and repeats a hundred times or more,
     take one or two slices for each index of that period".
   - Seen: 3,320 slices in 137 KB, which do read back as the same values. The same pattern in an
     array ten times as long takes 261.
   - With `q(1::131)` as the last slice it takes 986. Of 63,470 random patterns with a period of up to
     300, and 100 to 1,000 repeats, 14 broke the promise.

### For the owner to decide

Each follows from a rule in README.md or NOTES.md, but could hurt. All were seen.

- **Should more lines of stray values be refused?** After `&g lev=1,2 /`, each of these lines is
  skipped with no warning, so the 3 and 4 are lost: `3,4 / &end`, `3,4, &`, `3,4 / end of g`,
  `3, 4 new levels`, `&end 3,4`, and `3,4` after a no-break space or before a zero byte. So is a stray
  string that's broken over two lines, as the compact text now breaks long ones.
- **Should a group's mark after an invisible character be refused?** A byte order mark, as joining two
  files leaves, or a no-break space makes `&d /` prose. If `d` repeats with no key, that empty record
  is lost with no warning, and the later ones get lower numbers. A copy with an assignment is refused.
- **Should a string that swallows an assignment be refused?** A string may go over a line end. So the
  lines `path='/data/run` and ` dt=450 ! grid of 5'` are accepted as one path, and `dt` stays unset.
- **Does the archive trim the ends of lines?** A broken string's line may end in a blank that's part of
  its value. A path of 75 letters and ` run1` reads back without its blank once lines are trimmed.
- **Is the limit of 63 characters for each part of a component's name?** Two parts of 40, joined by `%`,
  are legal Fortran, but give a line of 84 bytes. Once it's cut at column 80, the text is refused.
- **Is the compact text short enough when a stride has exceptions?** `q(::2)=1000000*1`, and then 1,000
  of those elements set again at random, turned 12 KB into 4.2 MB. That's 95,319 slices, where 2,001
  would do.
- **Should a declared name that isn't UTF-8 be refused?** `café` in Latin-1 aborts the launcher as a
  bad argument, where in UTF-8 it's refused as a bad name.

### What was tried

All of it was from a C caller. There's no Fortran compiler here to compare with.

- 87,000 generated texts agreed with a separate model on values, positions, counts, overwrites, records,
  and refusals for too many values, a key or a limit. They had every type, ranks 0 to 3 and 15, extreme
  bounds, names of 63 bytes, odd bytes in strings and each kind of line end. Every compact text fit in
  80 columns, named the right assignments and read back. Valgrind found nothing in 2,200 of them.
- About 80 texts by hand: odd numbers, strides and repeat counts at the ends of their type, names that
  look like values, groups inside strings, joined files, and prose that looks like a namelist.
- 300,000 each of assignments on one line, copies, declarations, amendments and similar keys, and a
  string of three million quotes. Each took about a second at most.
- Several hundred sets of strides and exceptions, for time and size, on up to 20 million elements.
- Three slips planted in a scratch copy passed every claim: skipping an empty copy of a repeating group,
  skipping an undeclared group, and cutting a long string short before it's broken. The library has none
  of them, but README.md's account of what's proved reads as if they were ruled out.
