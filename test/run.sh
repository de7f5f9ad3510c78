#!/bin/sh
# Takes the built program, $PROGRAM, through its commands on a real disk.
set -e

cat > roster.csv <<END
unit,space,accessible,needs_accessible
101동101호,B1-01,no,no
101동202호,B1-02,no,no
102동303호,B2-07,no,no
102동404호,B1-09,yes,yes
END

# The folder takes its permissions from the umask, so that several accounts can share it.
(umask 002 && "$PROGRAM" lot init roster.csv)
[ -z "$(find lot ! -perm -g+w)" ]
"$PROGRAM" lot list | diff roster.csv -

"$PROGRAM" lot post 101동101호 B1-02
"$PROGRAM" lot post 101동202호 B2-07

# The date is Korea's, whatever the terminal's zone. Midnight may pass during the post.
heading() { TZ=KST-9 date -d '7 days' '+In a ring of 3, until %F:'; }
before=$(heading)
TZ=AOE+12 "$PROGRAM" lot post 102동303호 B1-01 > out
grep -x -e "$before" -e "$(heading)" out
"$PROGRAM" lot confirm 101동101호 B1-02
"$PROGRAM" lot confirm 101동202호 B2-07
"$PROGRAM" lot list | diff roster.csv -
"$PROGRAM" lot confirm 102동303호 B1-01
"$PROGRAM" lot list > after.csv
diff after.csv - <<END
unit,space,accessible,needs_accessible
101동101호,B1-02,no,no
101동202호,B2-07,no,no
102동303호,B1-01,no,no
102동404호,B1-09,yes,yes
END
"$PROGRAM" lot mark B1-01 yes | grep -x 'B1-01 is accessible. 102동303호 has it.'
[ -z "$(ls -A lot/journal)" ]
[ -z "$(find lot ! -perm -g+w)" ]

# A journal that's made again takes its permissions from the umask too.
rmdir lot/journal
(umask 002 && "$PROGRAM" lot need 101동101호 yes)
[ -d lot/journal ]
[ -z "$(find lot ! -perm -g+w)" ]

# Strays that can't even be read are ignored, and left there.
mkfifo lot/journal/pipe
ln -s nowhere lot/journal/link
touch "lot/journal/$(printf '\273\347\272\273')"
"$PROGRAM" lot need 101동101호 no
[ "$(ls -A lot/journal | wc -l)" = 3 ]

# A lost lock file isn't made again, since another terminal may still hold locks on the old one.
rm lot/locks
"$PROGRAM" lot post 101동101호 B1-01 || code=$?
[ "$code" = 3 ]
[ ! -e lot/locks ]
