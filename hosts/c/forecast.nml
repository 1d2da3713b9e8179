&physics
  dt = 450
  drag = 6*0.1
  drag(0:2:2, 2) = 0.25, 3d-1
  drag(:, 1) = , , 0.2
/
&output sites = 'Darwin', , 'Hobart'  hourly = 2*.true. /
&domain name = 'SURFACE', lev = 1000 /
&domain name = 'UPPER', lev = 850, 500, 250 /
&domain lev(3) = 200, name = 'UPPER' /
