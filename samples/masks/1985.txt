........................................................................
........................................................................
.............................................................######.....
.........####################................................#####......
...#################################...################.......###.......
....##############################.......################.......#.......
..############################..............###############.............
.###########################..................###############...........
###########################....................#############............
#..########################.....................############............
.......###################......................##########..............
##.....##################........................########.............##
#######.#################.........................######..............##
########.###.###########..........................####...............###
########.###...###..###.............................###..............###
########.......#...###................................##.............###
##########..........#..................................######.........##
..#######..............................................#######..........
..#######...............................................########........
..######................................................#########.......
....#####..................#.............................#######........
...#####.................####.............................######........
...####................#######............................#####.........
....####...............########...........................####..........
.....#.................#######...........................####...........
.............................##..........................####...........
.........................................................###............
.........................................................##.............
..........................................................#.............
........................................................................
........................................................................
........................................................................
.################################...................#########...........
####################################.###########################.#######
########################################################################
########################################################################
