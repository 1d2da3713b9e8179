&physics
  dt = 450
  drag = 6*0.1
  drag(0:2:2, 2) = 0.25, 3d-1
  drag(:, 1) = , , 0.2
/
&output sites = 'Darwin', , 'Hobart'  hourly = 2*.true. /
