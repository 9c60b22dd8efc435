#!/bin/sh
# Reviews a matrix of a million jobs, with 201 rules, and then a list of 10,000 rules.
set -eu
digits='0 1 2 3 4 5 6 7 8 9'

{
  for axis in a b c d e f; do echo "$axis: 0, 1, 2, 3, 4, 5, 6, 7, 8, 9"; done
  echo '[exclude]'
  for x in $digits; do
    for y in $digits; do
      echo "a=0, b=$x, c=$y"
      echo "e=$x, e=$y, f=0, f=1"
    done
  done
  echo a=0
} > matrix

echo accept | VISUAL=true "$PROGRAM" matrix > report
grep -v '^ ' report > totals
diff - totals <<END
Removed jobs: 100000
Dead rules: 100
Covered rules: 100
Redundant rules: 0
Remaining jobs: 900000 of 1000000
END
[ "$(grep -c '^  a=0, ' report)" -eq 100000 ]
[ "$("$PROGRAM" --jobs matrix | grep -c '^a=[1-9], ')" -eq 900000 ]

{
  printf 'a: 0, 1\nb: 0, 1\n[exclude]\n'
  yes 'a=0, b=0
a=0, a=1' | head -n 9999
  echo a=0
} > long

echo accept | VISUAL='echo b=1 >>' "$PROGRAM" long > report
[ "$(grep -c '^  line [0-9]*: a=0, a=1$' report)" -eq 4999 ]
[ "$(grep -cx '    covered by line 10007: a=0' report)" -eq 5000 ]
[ "$(wc -l < long)" -eq 10004 ]
[ "$("$PROGRAM" --jobs long)" = 'a=1, b=0' ]
