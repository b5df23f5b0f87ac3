........................................................................
........................................................................
.............................................................######.....
........####################.................................#####......
...#################################...################.......###.......
...##############################........################......#........
..############################..............###############.............
.###########################..................###############...........
###########################....................#############............
..#########################.....................###########............#
.......###################......................##########..............
##.....##################........................########.............##
#######.#################.........................######..............##
#######.####.###########..........................####...............###
########.##...###..####.............................###..............###
########.......#...###................................##.............###
##########..........#..................................######.........##
..#######..............................................#######..........
..#######...............................................########........
..######................................................#########.......
...#####...................#.............................#######........
...#####.................####.............................######........
...####................#######............................#####.........
...####................########...........................####..........
....#..................#######...........................####...........
............................##...........................####...........
.........................................................###............
.........................................................##.............
..........................................................#.............
........................................................................
........................................................................
........................................................................
.################################...................#########...........
####################################.###########################.#######
########################################################################
########################################################################
