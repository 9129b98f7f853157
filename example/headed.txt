42 BENCHMARK MONTHLY March 1984
47 10 REM Prirne sieve benchmark
E7 20 N=B19O
Listings 43
TOTAL B9DF
