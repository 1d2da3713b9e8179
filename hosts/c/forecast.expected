physics record 0: dt = 450 from line 2
physics record 0: drag(0,1) = 0.1 from line 3
physics record 0: drag(1,1) = 0.1 from line 3
physics record 0: drag(2,1) = 0.2 from line 5
physics record 0: drag(0,2) = 0.25 from line 4
physics record 0: drag(1,2) = 0.1 from line 3
physics record 0: drag(2,2) = 0.3 from line 4
output record 0: sites(1) = Darwin from line 7
output record 0: sites(3) = Hobart from line 7
output record 0: hourly(1) = T from line 7
output record 0: hourly(2) = T from line 7
domain record 0: name = SURFACE from line 8
domain record 1: name = UPPER from line 10
domain record 0: lev(1) = 1000 from line 8
domain record 1: lev(1) = 850 from line 9
domain record 1: lev(2) = 500 from line 9
domain record 1: lev(3) = 200 from line 10
physics record 0: line 4 overwrote 2 of the 6 set by line 3, starting at drag(0,2)
physics record 0: line 5 overwrote 1 of the 6 set by line 3, starting at drag(2,1)
domain record 1: line 10 overwrote 1 of the 3 set by line 9, starting at lev(3)
domain record 1: line 10 overwrote 1 of the 1 set by line 9, starting at name
&physics
 dt = 450  ! line 2, col 3
 drag(0:1,1) = 2*0.1  ! line 3, col 3
 drag(1,2) = 0.1  ! line 3, col 3
 drag(0:2:2,2) = 0.25, 0.3  ! line 4, col 3
 drag(2,1) = 0.2  ! line 5, col 3
/
&output
 sites(1:3:2) = 'Darwin', 'Hobart'  ! line 7, col 9
 hourly(1:2) = 2*T  ! line 7, col 39
/
&domain
 name = 'SURFACE'  ! line 8, col 9
 lev(1) = 1000  ! line 8, col 27
/
&domain
 name = 'UPPER'  ! line 10, col 23
 lev(1:2) = 850, 500  ! line 9, col 25
 lev(3) = 200  ! line 10, col 9
/
