#!/bin/sh
# Runs the built program, $PROGRAM, on the example in README.md. It runs in an empty folder.
set -eu

example=$(dirname "$0")/../example

# Runs the program with the example's recipe and table, and checks its exit code.
expect_exit() {
  expected_code=$1
  shift
  code=0
  "$PROGRAM" -r "$example/recipe.txt" -l "$example/lookalikes.txt" "$@" || code=$?
  [ "$code" = "$expected_code" ] || { echo "expected exit code $expected_code, but got $code"; exit 1; }
}

expect_exit 1 "$example/sieve.txt" > mended 2> report
grep -qx '7 lines repaired, 1 line to check' report
diff - mended <<'LISTING'
47 10 REM Prime sieve benchmark
E7 20 N=8190
[ok] 6A 30 DIM F(N)
E3 40 FOR I=0 TO N: F(I)=1: NEXT I
A1 50 FOR I=0 TO N
01 60 IF F(I)=0 THEN GOTO 110
TOTAL 1272
90 70 P=I+I+3: K=I+P
E1 80 IF K>N THEN GOTO 100
32 90 F(K)=0: K=K+P: GOTO 80
lE 100 C=C+1
C2 110 NEXT I
9D 120 PRINT C;"PRIMES"
TOTAL 7B68
LISTING

# Once the user has put that checksum right, there's nothing left to do.
sed 's/^lE/1E/' mended > finished
expect_exit 0 - < finished > again 2> report
cmp finished again

# A heading's text is matched byte for byte, even if it isn't UTF-8. This has a Latin-1 pound sign.
{ printf '42 MONTHLY \2431\n'; cat finished; } > headed
expect_exit 0 --heading "$(printf 'Y \243')" headed > again 2> report
cmp finished again

# One of these 110 zeros was an 8, which the table can't put right. It's a line to check at once.
echo 'line sum modulus 65536' > wide
printf '14A8 %0110d\n' 0 > zeros
"$PROGRAM" -r wide -l "$example/lookalikes.txt" zeros > again 2> report || [ $? = 1 ]
cmp zeros again
[ "$(wc -l < report)" -eq 3 ] || { echo "the zeros have a report of $(wc -c < report) bytes"; exit 1; }
grep -q '^line 1: CHECK: no repair was found within a cost of 10,' report

# Neither the listing nor the report is lost silently.
if [ -w /dev/full ]; then
  expect_exit 3 finished > /dev/full 2> report
  expect_exit 3 finished > again 2> /dev/full
fi
