surveys plain background: 1 matches, 5388377075482047026
  (0, 0) upright, scoring 179979492 with 16384 seen
surveys gradient: 10 matches, 7275808079180912215
  (300, 300) upright, scoring 1 with 16384 seen
  (0, 9) upright, scoring 0.609775379773 with 16384 seen
  (128, 9) upright, scoring 0.609775379773 with 16384 seen
surveys heat map: 92 matches, 6350453389992331444
  (300, 300) upright, scoring 1 with 16384 seen
  (973, 1212) mirrored_180, scoring 0.970250648667 with 16384 seen
  (471, 1229) turned_270, scoring 0.969977441377 with 16384 seen
surveys large crop: 1 matches, 6115761978135414463
  (300, 300) upright, scoring 1 with 262144 seen
surveys small grid: 1 matches, 0
  (-100, -100) upright, scoring 0 with 2304 seen
surveys piece of a map: 1 matches, 4230577767638156645
  (100, 100) upright, scoring 0 with 65536 seen
lower_limit damaged piece: 1 matches, 8566744256213701408
  (300, 300) upright, scoring 28 with 16384 seen
