test find_cycle {
  [2, 3, 5, 6, 8, 9], 2     => 2
  [2, 3, 5, 6, 8, 9], 1     => none
  [2, 3, 5, 6, 8, 9, 12], 2 => none
  [-4, 0, 4, 8], 3          => 1
  [7], 3                    => none
  [], 3                     => none
}
