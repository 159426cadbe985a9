panel slab at 0,0 size 3x2 turned 0
.             jug1:N:blue,red  .
crimp1:E:red  .                .

panel corner at 3,0 size 3x2 turned 90
pinch1:N:blue  .  .
.              .  sloper1:SW
