# Red comes down, green goes up, and the corner is turned upside down.
panel slab at 0,0 size 3x2
.  jug1:NE:blue,green  .
.  sloper1:S:green     .

panel corner at 3,0 size 3x2 turned 180
pinch1:N:blue  .  .
.              .  .
