panel slab at 0,0 size 3x2 turned 0
hold jug1 on slab at 1,1 facing N routes blue,red
hold crimp1 on slab at 0,0 facing E routes red

panel corner at 3,0 size 3x2 turned 90
hold pinch1 on corner at 4,2 facing E routes blue
hold sloper1 on corner at 3,0 facing NW
