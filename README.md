# swapring

Residents of an apartment complex often want a different parking space, but two of them seldom want
each other's. swapring finds rings of two to five residents who each want the next one's space. Once
they've all confirmed, it moves them all at once. Nobody gets a space that they didn't ask for, and
nobody who needs an accessible space is moved out of one.

It's a command for Linux, with no server. Each lobby terminal runs it on one shared folder.

## Try it

Build it with `stet build`, put `tmp/main` on your PATH as `swapring`, and start in an empty folder.
These examples give `--today` so that they print the same dates on any day. In real use, leave it out.

### Swap three spaces

The office makes the shared folder, here called `lot`, from a roster. Residents then post the spaces
that they'd accept.

```sh
cat > roster.csv <<END
unit,space,accessible,needs_accessible
101동101호,B1-01,no,no
101동202호,B1-02,no,no
102동303호,B2-07,no,no
102동404호,B1-09,yes,yes
END
swapring lot init roster.csv
swapring lot post 101동101호 B1-02 --today 2027-01-08
swapring lot post 101동202호 B2-07 --today 2027-01-08
swapring lot post 102동303호 B1-01 --today 2027-01-08
```

The third post closes a ring, and its members have seven more days to agree:

```text
Posted.
102동303호 has space B2-07.
Wishes: B1-01
In a ring of 3, until 2027-01-15:
  102동303호: B2-07 -> B1-01, waiting
  101동101호: B1-01 -> B1-02, waiting
  101동202호: B1-02 -> B2-07, waiting
To agree: confirm 102동303호 B1-01
```

Each member confirms, at any terminal, by the end of that day.

```sh
swapring lot confirm 102동303호 B1-01 --today 2027-01-08
swapring lot confirm 101동101호 B1-02 --today 2027-01-11
swapring lot confirm 101동202호 B2-07 --today 2027-01-15
swapring lot list
```

The last confirmation moves all three, as the list shows:

```text
unit,space,accessible,needs_accessible
101동101호,B1-02,no,no
101동202호,B2-07,no,no
102동303호,B1-01,no,no
102동404호,B1-09,yes,yes
```

### End a ring that has expired

After its last day, a ring can't be confirmed. The office runs `swapring lot rings` to see whom to
remind, and `swapring lot sweep` each morning. Here 101동202호 never confirms a new ring, while
102동303호 is waiting for the same space.

```sh
swapring lot post 101동101호 B2-07 B1-01 --today 2027-02-01
swapring lot post 101동202호 B1-02 --today 2027-02-01
swapring lot confirm 101동101호 B2-07 --today 2027-02-02
swapring lot post 102동303호 B1-02 --today 2027-02-03
swapring lot sweep --today 2027-02-09
```

The sweep ends that ring, and offers the one that's now possible:

```text
Expired: 101동202호 101동101호. Paused: 101동202호.
Offered: 101동101호 102동303호, until 2027-02-16.
Swept: 1 expired, 1 offered.
```

Those who hadn't confirmed are paused, so they're offered no ring until they post or search.

### Mark a space as accessible or not

If a space is widened or repainted, or the roster had it wrong, the office marks it `yes` or `no`.

```sh
swapring lot mark B2-07 yes
```

```text
B2-07 is accessible. 101동202호 has it.
```

A ring that has the space goes on. But whoever needs an accessible space, and has one, is never left
without one. So marking their own space `no` is refused, and a ring that would now move them to an
ordinary space is called off, with a warning on standard error.

After a refusal, the space still counts as accessible, and may be offered to others in need. To record
that it isn't, or to undo a mistaken `yes`, run the three commands that the refusal gives:

```sh
swapring lot need 102동404호 no
swapring lot mark B1-09 no
swapring lot need 102동404호 yes
```

If an accessible space becomes ordinary and its ring goes on, the member who is offered it loses any
confirmation, whatever their need, and undoing the mark doesn't restore it. A warning on standard
error names that member even if they hadn't confirmed. **A confirmation given after the mark counts,**
so the office should tell them at once.

## Commands

| `swapring FOLDER …` | What it does |
|-|-|
| `init ROSTER` | It makes FOLDER, which mustn't exist yet, from a CSV file in UTF-8, and ignores extra columns. It refuses a roster in which a cell has a line break, even in quotes, and names the line on which the first such cell starts. |
| `post UNIT SPACE...` | It adds spaces that the resident would accept, and then searches. |
| `search UNIT` | It looks for the shortest ring of two to five that has the resident, and offers it. |
| `confirm UNIT SPACE` | It records that the resident agrees to move to the space that the ring offers. |
| `withdraw UNIT [SPACE...]` | It takes back those wishes, or all of them. Withdrawing the offered space calls the ring off. |
| `need UNIT yes`, `need UNIT no` | It records whether the resident needs an accessible space. A new need calls off a ring that would move them out of one. |
| `show UNIT` | It prints the resident's space, wishes and ring. |
| `mark SPACE yes`, `mark SPACE no` | It records whether the space is accessible, as if the roster had said so. It starts no search. |
| `list` | It prints who has which space, in the roster's format. It warns on standard error of each unit whose ring's records disagree. |
| `rings` | It prints each ring's members as CSV, with their moves, who has confirmed and the last day. It leaves out a ring that disagrees, and warns as `list` does. |
| `sweep` | It ends each expired ring, gives a last day to each that an older version made, and then searches for everyone who is free and isn't paused, in the roster's order. It leaves out and warns as `rings` does. |

Every command takes `--today YYYY-MM-DD`, in the years 2000 to 2999. It defaults to the date in Korea
when the command starts.

| Exit code | Meaning |
|-|-|
| 0 | The command is done, and any change is on the disk. |
| 1 | It was refused, as when a withdrawal comes after the last confirmation. |
| 2 | The command line, the date or the roster is wrong. |
| 3 | The folder is damaged, or couldn't be read or written. A change happened whole or not at all, so use `show` to see which. |
| 4 | Another terminal held the records for all of `--wait`, which is 10s by default. Try again. |
| 101, 141 | The answer couldn't be printed, though a change may have been made. `list`, `rings` and `sweep` give 3 for that. |

Once `post` has printed `Posted.`, the wishes are saved, even if its search then fails. The first post
after a move tells of it just before that, as in `Moved from A to B: the ring is complete.`

Residents, or another sweep, can act during a sweep. If it's killed or stops, each ring has changed
whole or not at all, and another sweep does the rest.

## Sharing the folder

If the terminals use different accounts, put them in one group, make the folder inside a setgid folder
of that group, and run every command with `umask 007`.

Each resident has a record of their own. A command locks just the records that it needs, in the
roster's order (src/locks.stet), and writes them through a journal (src/journal.stet). If a terminal
dies halfway, the next command that needs one of those records finishes the change. A mark locks every
record, and changes the holder's and complex.json.

Every command ignores, and leaves alone, any file or folder in `journal` whose name is hidden or
doesn't end in `.json`, such as `Thumbs.db`. Anything else there is taken for an entry, and a damaged
entry stops every command. A missing `journal` counts as empty, and the next change makes it again.
Any other missing file is an error.

## Limits

### The complex and its terminals
- Everyone who can write to the folder is trusted. Nothing checks that a resident gives their own unit,
  or that it's the office who asks for a mark.
- Each unit (a flat) has one space, and no space is vacant. Neither can be added after `init`.
- It has only been tested on a local disk. A network disk has to honor `fcntl` locks, rename
  atomically, and show each terminal the others' changes at once.
- Update all the terminals together, since older versions take a last day, a pause or a mark that's
  under way for damage.
- With 15,000 units, a search, a list, a mark or a confirmation takes about 0.1 s, since each reads
  every record. If all have 200 wishes, a sweep with nothing to offer takes 1 to 5 s. One that offers
  1,500 rings takes about 4 s, or longer on a slow disk, since each ring is synced by itself.

### Dates
- Each command trusts its own date, so keep the terminals' clocks right. A terminal whose date is
  behind can complete a ring that has expired but hasn't been swept. A sweep whose date is ahead ends
  rings and pauses their members early.
- A date far ahead gives a ring a far last day. `rings` shows it, and a withdrawal ends that ring.

### Kills and failing disks
- After exit 3, `show` may not be able to say what happened until the folder can be written again.
- A mark that's killed, or whose disk fails, can lose either of its warnings, including that it called
  a ring off. Repeating it doesn't warn again, so look in `rings` for whether the ring is still there,
  and who is offered the space.
- A sweep prints a ring's line just after its change is saved, so it can lose that one line too.

### Backups
- Back up and restore the folder whole, while no command is running, since replacing the file `locks`
  lets two commands hold one record.
- To restore a backup, move the old folder away first. Copying over it keeps any half-written change.
- A record that's restored alone may hold a space that someone else has by now. Then every list,
  search, confirmation, mark, `rings` and `sweep` exits with 3 and names both units, so nobody moves
  until the files are mended by hand. They stop in the same way if a record, or complex.json, is
  restored from before a mark, and so has that space wrong.
- It may also disagree with the others in a ring, as when it's from before their offer or from an
  earlier one. `list` warns of each unit whose record names such a ring. Their commands exit with 3,
  except for `withdraw UNIT` with no spaces. That clears the resident's wishes, and frees each member
  whose record names the same offer. It too exits with 3 while `list` does, since the ring may have
  completed.
- Any other edit or restored file that looks sound isn't noticed. So a restored record can bring back
  a wish that was withdrawn or a confirmation that a mark took away, or drop a need for an accessible
  space that was reported since. It can also bring back a pause, or undo one.
- A ring that was called off comes back, with its confirmations, if all of its members' records are
  restored from that offer.
- Offers that an older version made have no ids, so two of those with the same members aren't told
  apart. If all of an older ring's records are restored from before it had a last day, it has none
  until the next sweep gives it a new one.

## What's proved, and what's tested

The compiler proves some of the rules for every input, and `stet prove --thorough` checks those proofs.
`stet test --thorough --scripts` runs the tests.

The proofs cover how a change is worked out and saved. That each command asks for the right change,
with the unit, spaces, answer and date that it was given, is only tested.

It's proved that no unit or space is in an accepted roster twice.

These are proved of every change that's worked out from records that a command has read, if they agree:
- Its residents have the same spaces between them afterward, one each.
- Each keeps their own space or gets one that they wished for.
- A post that isn't refused adds all of its wishes, and nothing else adds any. A withdrawal that
  isn't refused removes those that it names. Every other wish stays until its owner moves.
- Residents that the search proposes are offered their ring exactly if they're all free, none is
  paused, and each would take the next one's space. Its last day is seven days from the command's date.
- Either nobody moves, or every member of one ring moves to the space that it offered them. That
  happens exactly when the last member confirms in time, and nobody counts as having confirmed unless
  they did so in that offer. Those who move all have the same offer's id in their records.
- A ring stays until it completes, a sweep finds it expired, or a member withdraws the offered space
  or reports a need that rules it out, or a mark rules it out. Then it ends for all of its members.
  Until then, only a mark takes a confirmation away.
- Once a ring has a last day, that never changes, and no command with a later date moves its members.
- A sweep moves nobody, changes no wish, and keeps each ring that hasn't expired, with its
  confirmations. Sweeping an expired ring frees all of its members, and pauses just those who hadn't
  confirmed. Sweeping one with no last day gives it one, seven days on, and changes nothing else.
- Nobody else is paused. A paused resident joins no ring, and only their own post or search ends that.
- Nobody who needs an accessible space, and has one, is left without one. A resident's need changes
  only when they report a new one.
- A mark moves nobody, changes no wish, need or pause, and changes no other space. It ends a ring
  that would now take a member from an accessible space that they need to an ordinary one. Any other
  ring keeps its last day and its confirmations, except that whoever is offered a space that becomes
  ordinary loses theirs. Marking a space as what it already is changes nothing.
- No change makes the space that a member is offered ordinary and leaves them confirmed.
- Given units and spaces that exist, these are refused, and nothing else is:
  - posting or withdrawing one's own space
  - posting an ordinary space, if one needs an accessible space and has one
  - marking an accessible space `no` while its holder needs it
  - withdrawing after a move, until one's next post
  - confirming a space, unless an unexpired ring offers it or one has just moved to it

It's proved that a withdrawal from a ring whose records disagree moves nobody. Of the members' records
that it reads, it frees just those that name the same offer, clears just that resident's wishes, and
changes nothing else.

These are proved of the locks that each command takes and the calls that it makes to the disk:
- After `init`, it writes a record only while it holds that record's lock. It reads the records for
  a change under their locks too, and keeps those locks until it has written. A search reads without
  locks, but its ring is read again under them.
- Before a move, a mark, or a withdrawal from a ring that disagrees, it has read every unit's record
  and found that each has one of the complex's spaces, and that no two have the same one.
- It holds one set of locks at a time, and takes each set in rising order or in one step.
- Before it reads the records for a change, it finishes each half-written change to them that it found
  in the journal.
- A change goes in one journal entry, which has every record that changed and none that differs from
  what was worked out. A change only succeeds once that entry has been written out.
- No record is written before its entry is saved, and the entry isn't removed until every one of its
  records has been saved. Each of those saves is durable, and has the JSON of that record or entry.
- No entry is saved until the journal's folder has been durably made, or found and synced.
- A mark starts only with every record locked. Its entry has the marked space too, and complex.json
  is durably saved with that, after the entry is saved and before it's removed.
- A post that's saved prints an answer, even if its search fails. That answer is made from the record
  that the post replaced. That it says `Posted.`, and tells of any move in that record, is only tested.

Those proofs are about one command at a time. They stop at the kernel's locks and the library's
saves, and don't describe a crash or another process.

It's only tested:
- That the proved steps add up to the rules holding in the folder, under races, kills, power cuts and
  failing disks. The tests simulate all of those, and also race and kill real processes.
- That terminals never wait for each other forever, though the order of their locks is proved.
- That `init` writes the roster's records, that each record is read from the file that it was saved
  in, and that every entry in the journal is found.
- That every resident's line in an accepted roster is read, and that a cell with a line break is refused.
- That stray files in the journal, or a missing journal, change no answer.
- That a mark prints the right warning, and that the commands in its refusal record the change.
- That each offer gets a new id, and that a member can always withdraw from a ring that disagrees
  unless `list` stops too. That this frees every member whose record names the same offer. Random
  histories restore single records.
- That `list` and `rings` show the records as they were at one moment, and stop at damage.
- That `list` warns of just the units whose rings disagree, and of none during races or after kills.
- That a mark never makes a sound folder look damaged, that no mark undoes another space's, and that
  a post goes by every mark that has been made, even a half-written one.
- That the search finds the shortest ring, against a search of every ring, and none longer than five.
  That a tie goes to the earliest wish.
- That a sweep stops at damage before any change, reaches every ring that's due, and offers what
  each search would, in the roster's order. That `rings` shows just the rings that agree.
- That no resident's command takes much longer than a list, even with wishes for every space, and
  that a sweep of 15,000 units takes seconds of processor time, even with 200 wishes each, as when all
  want nearer spaces or six zones each want the next one's.
- That the command line and the clock are read, and the answers printed, as they should be. Random
  histories of commands are compared with a plain model, and this page's examples are run.

The program checks as it runs:
- That each file can be read as what it should be, and that the records of a ring agree whenever a
  member acts or looks, and on every `list`, `rings` and `sweep`. A mark checks its holder's ring.
- That each record has one of the complex's spaces, and that no two have the same one. Every `list`,
  `rings`, `sweep`, mark, search and confirmation checks that, as does a withdrawal from a ring that
  disagrees. The check itself is proved to give the right answer.
