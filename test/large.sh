#!/bin/sh
# Reviews a matrix of a million jobs, with 201 rules, then a list of 10,000 rules, and then a
# million jobs with 200 rules that overlap heavily, with and without marks. Last, it checks the
# limit on jobs: exactly 2,000,000 are good, and more are refused at once.
set -eu
digits='0 1 2 3 4 5 6 7 8 9'

{
  for axis in a b c d e f; do echo "$axis: 0, 1, 2, 3, 4, 5, 6, 7, 8, 9"; done
  echo '[exclude]'
  for x in $digits; do
    for y in $digits; do
      echo "a=0, b=$x, c=$y"
      echo "e=$x, e=$y, f=0, f=1"
    done
  done
  echo a=0
} > matrix

echo accept | VISUAL=true "$PROGRAM" matrix > report
grep -v '^ ' report > totals
diff - totals <<END
Removed jobs: 100000
Dead rules: 100
Covered rules: 100
Redundant rules: 0
Remaining jobs: 900000 of 1000000
END
[ "$(grep -c '^  a=0, ' report)" -eq 100000 ]
[ "$("$PROGRAM" --jobs matrix | grep -c '^a=[1-9], ')" -eq 900000 ]

{
  printf 'a: 0, 1\nb: 0, 1\n[exclude]\n'
  yes 'a=0, b=0
a=0, a=1' | head -n 9999
  echo a=0
} > long

echo accept | VISUAL='echo b=1 >>' "$PROGRAM" long > report
[ "$(grep -c '^  line [0-9]*: a=0, a=1$' report)" -eq 4999 ]
[ "$(grep -cx '    covered by line 10007: a=0' report)" -eq 5000 ]
[ "$(wc -l < long)" -eq 10004 ]
[ "$("$PROGRAM" --jobs long)" = 'a=1, b=0' ]

# 20 axes, and 198 rules that the last two make redundant. Each job meets all 198 before those.
awk 'BEGIN {
  for (axis = 0; axis < 20; axis++) print "x" axis ": 0, 1"
  print "[exclude]"
  for (rule = 0; rule < 198; rule++) {
    line = ""
    for (i = 0; i < 12; i++) {
      line = line (i ? ", " : "") "x" (1 + (rule + 7 * i) % 19) "=" int(rule / 2 ^ (i % 8)) % 2
    }
    print line
  }
  print "x0=0\nx0=1"
}' > overlapping
awk 'NR > 21 && NR % 2 == 0 { $0 = $0 "  # keep" } 1' overlapping > marked

echo quit | VISUAL=true timeout 30 "$PROGRAM" overlapping | grep -v '^  x' > report
grep -qx 'Redundant rules: 198' report
[ "$(grep -cx '    also removed by lines 224, 225' report)" -eq 198 ]

code=0
timeout 30 "$PROGRAM" --check overlapping > checked || code=$?
[ "$code" = 1 ]
[ "$(grep -cx '    also removed by lines 220, 221' checked)" -eq 198 ]

printf 'delete\naccept\n' | VISUAL=true timeout 30 "$PROGRAM" overlapping | grep -v '^ ' > report
[ "$(grep -cx 'Removed jobs: 1048576' report)" -eq 2 ]
[ "$(sed 1,21d overlapping | tr '\n' ' ')" = 'x0=0 x0=1 ' ]
"$PROGRAM" --check overlapping > checked

# Every other rule is marked. Of the rest, only the last matters.
{ head -n 21 marked; grep '# keep$' marked; echo x0=1; } > expected
printf 'delete\naccept\n' | VISUAL=true timeout 30 "$PROGRAM" marked | grep -v '^ ' > report
[ "$(grep -cx 'Removed jobs: 1048576' report)" -eq 2 ]
grep -qx 'Redundant rules: 99' report
diff expected marked
timeout 30 "$PROGRAM" --check marked > checked

# Exactly 2,000,000 jobs are good.
{
  for axis in a b c d e f; do echo "$axis: 0, 1, 2, 3, 4, 5, 6, 7, 8, 9"; done
  printf 'g: on, off\n[exclude]\ng=off\n'
} > largest

"$PROGRAM" largest --check > checked
diff - checked <<END
Dead rules: 0
Covered rules: 0
Redundant rules: 0
Remaining jobs: 1000000 of 2000000
END

# More are refused at once, however many axes there are.
for count in 21 200000; do
  seq "$count" | sed 's/.*/f&: on, off/' > huge
  code=0
  timeout 10 "$PROGRAM" huge --check > checked 2> error || code=$?
  [ "$code" = 2 ]
  [ ! -s checked ]
  echo 'exclusions: the matrix has more than 2000000 jobs' | diff - error
done
