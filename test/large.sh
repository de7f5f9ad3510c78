#!/bin/sh
# Runs each command on 15,000 units, which is more than Korea's largest complex has. Few files may
# be open, since a terminal has a limit too.
set -e
ulimit -n 64

awk 'BEGIN {
  print "unit,space,accessible,needs_accessible"
  for (n = 1; n <= 15000; n++) print "U" n ",S" n ",no,no"
}' > roster.csv
"$PROGRAM" lot init roster.csv

# One resident would take any space at all, and then a ring of five forms.
"$PROGRAM" lot post U1 $(seq -f 'S%g' 2 15000) > out
"$PROGRAM" lot post U15000 S7000
"$PROGRAM" lot post U7000 S20
"$PROGRAM" lot post U20 S9000
"$PROGRAM" lot withdraw U1 $(seq -f 'S%g' 2 14999) > out
"$PROGRAM" lot post U9000 S1 --today 2027-01-08 | grep -x 'In a ring of 5, until 2027-01-15:'
"$PROGRAM" lot need U20 yes
"$PROGRAM" lot search U20
"$PROGRAM" lot mark S15000 yes | grep -x 'S15000 is accessible. U15000 has it.'
"$PROGRAM" lot show U1 | grep -x '  U1: S1 -> S15000 (accessible), waiting'
"$PROGRAM" lot mark S15000 no
for answer in 'U1 S15000' 'U15000 S7000' 'U7000 S20' 'U20 S9000' 'U9000 S1'; do
  "$PROGRAM" lot confirm $answer --today 2027-01-15
done

"$PROGRAM" lot show U1 | grep -x 'U1 has space S15000.'
"$PROGRAM" lot list > after.csv
[ "$(grep -cvxFf roster.csv after.csv)" = 5 ]

# A ring disagrees once a record is restored from before its offer, until a member withdraws.
"$PROGRAM" lot post U1 S2 | grep -x 'Moved from S1 to S15000: the ring is complete.'
cp lot/residents/U1.json backup.json
"$PROGRAM" lot post U2 $(seq -f 'S%g' 3 15000) > out
cp backup.json lot/residents/U1.json
"$PROGRAM" lot list > out 2> warnings
cmp after.csv out
grep 'withdraw U2$' warnings
"$PROGRAM" lot withdraw U2 | grep -x 'No wishes.'
"$PROGRAM" lot list > out 2> warnings
[ ! -s warnings ]
