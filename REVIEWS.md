# Reviews

## 2027-01-08, of b4f974e

Two bugs, both in writing the compact text for strides. Neither changes a value.

### Bugs, worst first

1. **Two strides take nearly two minutes to write.** Group `g` has the 32-bit integer `q(1:8000000)`.

       &g q(::2)=4000000*0 q(::2003)=3995*1 /

   - Right: `namelist_Reading_compact` takes a few seconds. The text is read in 0.13 s, and with
     `q(::2000)=4000*1` as the second assignment it's written in 1.9 s.
   - Seen: 110 s of processor time, for 1,999 slices in 95 KB.
   - It grows much faster than the array. The same text takes 0.7 s with 500,000 elements and a stride
     of 503, and 8.5 s with `q(1:2000000)` and `&g q(::2)=1000000*0 q(::1009)=1983*1 /`.

2. **A repeating pattern takes six times the slices that README.md allows.** Group `g` has the 32-bit
   integer `q(1:26200)`.

       &g q=26200*0 q(1::2)=13100*1 q(122::131)=200*2 /

   - Right: at most 524 slices. The period is 262, and it repeats 100 times. README.md says that
     "strides whose pattern has a period of up to a few hundred, and repeats a hundred times or more,
     take one or two slices for each index of that period".
   - Seen: 3,320 slices in 137 KB, which do read back as the same values. The same pattern in an
     array ten times as long takes 261.
   - With `q(1::131)` as the last slice it takes 986. Of 63,470 random patterns with a period of up to
     300, and 100 to 1,000 repeats, 14 broke the promise.

### For the owner to decide

Each follows from a rule in README.md or NOTES.md, but could hurt. All were seen.

- **Should more lines of stray values be refused?** After `&g lev=1,2 /`, each of these lines is
  skipped with no warning, so the 3 and 4 are lost: `3,4 / &end`, `3,4, &`, `3,4 / end of g`,
  `3, 4 new levels`, `&end 3,4`, and `3,4` after a no-break space or before a zero byte. So is a stray
  string that's broken over two lines, as the compact text now breaks long ones.
- **Should a group's mark after an invisible character be refused?** A byte order mark, as joining two
  files leaves, or a no-break space makes `&d /` prose. If `d` repeats with no key, that empty record
  is lost with no warning, and the later ones get lower numbers. A copy with an assignment is refused.
- **Should a string that swallows an assignment be refused?** A string may go over a line end. So the
  lines `path='/data/run` and ` dt=450 ! grid of 5'` are accepted as one path, and `dt` stays unset.
- **Does the archive trim the ends of lines?** A broken string's line may end in a blank that's part of
  its value. A path of 75 letters and ` run1` reads back without its blank once lines are trimmed.
- **Is the limit of 63 characters for each part of a component's name?** Two parts of 40, joined by `%`,
  are legal Fortran, but give a line of 84 bytes. Once it's cut at column 80, the text is refused.
- **Is the compact text short enough when a stride has exceptions?** `q(::2)=1000000*1`, and then 1,000
  of those elements set again at random, turned 12 KB into 4.2 MB. That's 95,319 slices, where 2,001
  would do.
- **Should a declared name that isn't UTF-8 be refused?** `café` in Latin-1 aborts the launcher as a
  bad argument, where in UTF-8 it's refused as a bad name.

### What was tried

All of it was from a C caller. There's no Fortran compiler here to compare with.

- 87,000 generated texts agreed with a separate model on values, positions, counts, overwrites, records,
  and refusals for too many values, a key or a limit. They had every type, ranks 0 to 3 and 15, extreme
  bounds, names of 63 bytes, odd bytes in strings and each kind of line end. Every compact text fit in
  80 columns, named the right assignments and read back. Valgrind found nothing in 2,200 of them.
- About 80 texts by hand: odd numbers, strides and repeat counts at the ends of their type, names that
  look like values, groups inside strings, joined files, and prose that looks like a namelist.
- 300,000 each of assignments on one line, copies, declarations, amendments and similar keys, and a
  string of three million quotes. Each took about a second at most.
- Several hundred sets of strides and exceptions, for time and size, on up to 20 million elements.
- Three slips planted in a scratch copy passed every claim: skipping an empty copy of a repeating group,
  skipping an undeclared group, and cutting a long string short before it's broken. The library has none
  of them, but README.md's account of what's proved reads as if they were ruled out.

## 2027-01-08, again, of d278036

This looked where the review above didn't, and found two more bugs. The code is the same, so that
review's bugs and questions are still open.

### Bugs, worst first

1. **An assignment outside its group is lost with no warning if a string before it has a `!`.** Give
   the sample launcher this, where a list was lengthened and the old `/` left in place:

       &output sites = 'Perth' /
         'Darwin!', hourly = T, T
       /

   - Right: a refusal at line 2, column 3. NOTES.md says that a line between groups "that looks like
     an assignment is refused", and a `!` in quotes doesn't start a comment. The line is refused with
     `'Darwin'` for its string, or with nothing after `'Darwin!'`. Inside the group, it's read in full.
   - Seen: it's accepted, and the launcher exits with 0. `sites(2)` and `hourly` are unset, and the
     compact text has no trace of them.
   - A stray `dt`, a vertical tab and `=1` is skipped too, though inside a group that sets `dt`.

2. **README.md's way to survive a lack of memory crashes the launcher on a good text.** It says to
   "call inside `namelist_TRY`, as hosts/c/tests.c does", and to free a reading with its
   `namelist_drop_` function. With the integer `dt` in group `g`, and the text `&g dt=1 /`:

       namelist_Heap heap = {.limit = 1 << 20};  // as in hosts/c/tests.c
       namelist_TRY(&heap, result = namelist_parse(text, declarations));
       namelist_drop_Reading(&result.ok);

   - Right: a launcher that does as README.md says frees its reading, and carries on.
   - Seen: the text is accepted, and then the drop aborts with `free(): invalid pointer`.
   - README.md gives the same advice for a bad index. Catching one with that heap frees the reading,
     which it doesn't mention. Valgrind then shows reads of freed memory, and writing the compact text
     of a reading with two records ended in a segmentation fault.
   - The fault may be in README.md alone, since comments in the generated namelist_rt.h have the rules
     for heaps. The drop works inside `namelist_TRY(&heap, …)`, and both cases work with `NULL` for
     the heap.

### For the owner to decide

No rule forbids these, but they could hurt. All were seen.

- **Should the compact text give up repeat counts to save a few slices?** Fill `q(1:1000000)` with
  `q=1000*1,1000*2,…,1000*1000`, and then set `q(::999)=1002*0`. Those 9 KB become 5.1 MB in 999
  slices, where 1,002 slices in 53 KB give the same values, and also set each element once. With
  `q(::1001)=1000*0` instead, the library itself writes 53 KB.
- **Should README.md give the most memory that a call takes?** With `q(1:20000000)`, a reading takes
  307 MB, as it says. But filling `q` twice peaks at 612 MB, and writing the 52 bytes of compact text
  for `q(::2)=10000000*1` peaks at 817 MB. In a repeating group's copy, an assignment of one value holds
  about 700 bytes with one subscript and 900 with five, where README.md's figures add up to 500.
- **Should a group's mark after a stray `/` be refused?** Outside a group, the lines `/ &d /` and
  `3, 4 / &d /` are skipped as prose. If `d` repeats with no key, that empty record is lost with no
  warning, as it is after an invisible character.

### What was tried

All of it was through the C interface, and nothing else was wrong. There's still no Fortran reader here
to compare with.

- All 2,139,095,040 finite 32-bit reals that have no minus sign were read exactly, written and read
  back. 409,400 texts of 64-bit reals, with every exponent, and on and beside rounding ties, agreed
  with Python.
- Every sequence of up to six tokens, from sets of 10 or 12, agreed with a separate reader: 3.3 million
  after an `=`, for their values or refusal, and 3.3 million as a line outside a group.
- A caller with floating-point traps, flushing to zero or upward rounding, and one that overwrites its
  text and declarations as soon as they're read.
- Four threads reading texts and sharing a reading, also under Helgrind. With 15 dimensions, a stack of
  80 KB is enough, and 64 KB aborts, which agrees with the header.
- 2,046 memory limits, which stopped reading or writing part way, or let both end, and indexes out of
  range. Valgrind found no leak or bad access.
- About 120 texts by hand, and about 60 large ones for time and memory: fields of up to 55 million
  elements, masks, halos, thin arrays, four million overwrites, and megabytes of odd prose.
