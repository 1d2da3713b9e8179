dt = 450 from line 2
drag(0,1) = 0.1 from line 3
drag(1,1) = 0.1 from line 3
drag(2,1) = 0.2 from line 5
drag(0,2) = 0.25 from line 4
drag(1,2) = 0.1 from line 3
drag(2,2) = 0.3 from line 4
sites(1) = Darwin from line 7
sites(3) = Hobart from line 7
hourly(1) = T from line 7
hourly(2) = T from line 7
line 4 overwrote 2 of the 6 set by line 3, starting at drag(0,2)
line 5 overwrote 1 of the 6 set by line 3, starting at drag(2,1)
&physics
 dt = 450  ! line 2, col 3
 drag(0:1,1) = 2*0.1  ! line 3, col 3
 drag(1,2) = 0.1  ! line 3, col 3
 drag(0:2:2,2) = 0.25, 0.3  ! line 4, col 3
 drag(2,1) = 0.2  ! line 5, col 3
/
&output
 sites(1:3:2) = 'Darwin', 'Hobart'  ! line 7, col 9
 hourly(1:2) = 2*T  ! line 7, col 39
/
