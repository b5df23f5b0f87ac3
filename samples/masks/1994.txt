........................................................................
........................................................................
.............................................................######.....
.........####################................................#####......
...#################################...################.......###.......
....##############################.......################.......#.......
..############################..............###############.............
.###########################..................###############...........
###########################....................#############............
#..########################.....................############............
.......###################......................##########..............
##.....##################........................########.............##
#######.#################..........................#####..............##
########.###.###########..........................####...............###
########.###...###..###.............................###..............###
########.......#...###................................##.............###
##########..........#..................................######.........##
..#######..............................................#######..........
..#######...............................................########........
..######................................................#########.......
....#####..................#.............................#######........
...#####.................####..............................#####........
...####................#######............................#####.........
....####...............########...........................####..........
.....#.................#######...........................####...........
.............................##..........................####...........
.........................................................###............
..........................................................#.............
..........................................................#.............
........................................................................
........................................................................
........................................................................
.################################...................#########...........
####################################.###########################.#######
########################################################################
########################################################################
