# What the scanner saw, what the magazine may have meant, and how unlikely that is.
O   0   1
0   O   1
l   1   1
l   I   1
I   1   1
1   I   1
S   5   1
5   S   1
B   8   1
8   B   1
Z   2   1
2   Z   2
G   6   2
6   G   2
:   ;   2
;   :   2
.   ,   2
-   =   2
rn  m   1
# A speck of dirt, and a dot that was too faint to see.
'   ""  1
""  .   4
