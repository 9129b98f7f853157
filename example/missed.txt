14 10 C=C+l
60 20 GOSU8 6B3
TOTAL B358
