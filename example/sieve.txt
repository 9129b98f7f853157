47 10 REM Prirne sieve benchmark
E7 20 N=B19O
[ok] 6A 30 DIM F(N)
E3 40 F0R I=0 TO N: F(I)=l: NEXT I
A1 50 FOR I=0 TO N
01 60 IF F(I)=0 THEN G0TO 1l0
TOTAL 1272
90 70 P=I+I+3:' K=I+P
E1 80 lF K>N THEN 6OTO 100
32 90 F(K)=0: K=K+P: GOTO 80
lE 100 C=C+1
C2 110 NEXT I
9D 120 PRINT C;"PRIME5"
TOTAL 7B68
