&g
 dt = 1  ! line 1, col 4
/
elements was stopped
variable 0 has size 1
refused: dt takes a 32-bit integer
parse ran out of memory
&g
 dt = 1  ! line 1, col 4
/
elements was stopped
variable 0 has size 1
