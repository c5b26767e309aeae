#!/bin/sh
# Takes a very deep stack and a very wide profile through each command of the built program.
set -eu

awk 'BEGIN { for (i = 0; i < 500000; i++) printf "f%d;", i % 7; print "leaf 1000000" }' > deep
awk 'BEGIN { for (i = 0; i < 500000; i++) print "main;f" i % 1000 ";g" i " 1" }' > wide

"$PROGRAM" db init
"$PROGRAM" db add 2015-03-02 deep
"$PROGRAM" db add 2015-03-03 wide
"$PROGRAM" db merge 2015
"$PROGRAM" db show 2015-03-02 | cmp - deep
"$PROGRAM" db show 2015-03-03 | sort > shown
sort wide | cmp - shown

"$PROGRAM" db callers f1 2015-03-02 | grep -q '^1,000,000  100.0%  f0$'
"$PROGRAM" db compare 2015-03-02 2015-03-03 | grep -q ' +500,000.0  yes   main$'
"$PROGRAM" db compare 2015-03-02 2015-03-03 --by stack > changes
grep -q '^and 499,981 more$' changes

"$PROGRAM" db fold 2015 --below 0.1%
"$PROGRAM" db show 2015-03-02 | cmp - deep
test "$("$PROGRAM" db show 2015-03-03 | grep -c '^main;f[0-9]*;\[folded\] 500$')" = 1000
"$PROGRAM" db history f1 | grep -q '^largest step: 1,000,000.0 to 500.0 samples per build'
"$PROGRAM" db history g7 | grep -q '^2015-03-03       1      0.0   499.0   0.0%$'
"$PROGRAM" db history f1 --also f2 --also leaf --also g7 > together
grep -q '^2015-03-02       1  1,000,000.0     0.0  100.0%$' together
grep -q '^2015-03-03       1      1,000.0   499.0    0.2%$' together
"$PROGRAM" db verify

# Every one of the wide profile's functions reaches this threshold, so all of their figures are kept.
"$PROGRAM" db add 2016-03-02 deep
"$PROGRAM" db add 2016-03-03 wide
"$PROGRAM" db merge 2016
"$PROGRAM" db fold 2016 --below 0.0001%
"$PROGRAM" db compare 2015-03-03 2016-03-03 > changes
grep -q '^and 499,980 more$' changes
"$PROGRAM" db history g7 2016 | grep -q '^2016-03-03       1      1.0     0.0   0.0%$'
"$PROGRAM" db history g7 2016 --also f7 --also g8 | grep -q '^2016-03-03       1    501.0     0.0   0.1%$'
