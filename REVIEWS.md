# Reviews

## 2027-01-08, at b00c77e (after `mark`)

**No bug found.**

### What was tried
- 30,000 random commands through the built program, on 4 to 12 units, against a separate model.
  About 4,400 were killed, or given a disk error, at a random system call, and later commands ran on
  what they left. Each change was whole or absent, and no folder looked damaged.
- Twelve terminals at once on 8 units, and eight on 15,000, posting, confirming, withdrawing, marking
  and sweeping. No mark was lost, and no command saw damage or gave up waiting.
- 15,000 units with 100-byte names, and a ring of five who each want nearly every space: under 0.3 s
  for each post, mark and confirmation. A sweep with 20 wishes for all 15,000 took 10 s. Three sweeps
  at once offered as many rings as one does.
- Edge dates and waits, names such as `yes`, `help` and `007`, odd and cut rosters, `list` piped into
  `init`, links, one folder inside another, cut, missing and restored files, and closed or full output.

Not tried: power cuts, network disks, and terminals with different accounts.

### For the owner to decide
Each of these was seen, and follows from README.md or NOTES.md, but could hurt someone. Each starts
from this roster, on 2027-01-08:

    unit,space,accessible,needs_accessible
    101,A,no,no
    102,B,no,no
    103,C,yes,yes
    104,D,no,yes
    105,E,yes,no

1. **Someone who needs an accessible space can agree to one and get an ordinary one.** `post 104 E`,
   `post 105 D`, and `confirm 104 E`, which shows `D -> E (accessible)`. Then `mark E no` and
   `confirm 105 D` move 104 to E and clear their wishes, with no warning to anyone. The ticket says
   that the ring goes on, and rule 6 protects only those who have such a space already. Should the
   mark warn, or ask 104 to confirm again?
2. **A refused mark leaves a space on offer as accessible when it no longer is.** C is repainted, and
   `mark C no` is refused, since 103 needs it. `need 105 yes`, `post 103 E`, `post 105 C` and both
   confirmations then move 105 out of a real accessible space into C, and `mark C no` is refused
   again. The way round (`need 103 no`, the mark, `need 103 yes`) works, but only NOTES.md gives it.
   This bears on the first open question there.
3. **A mistaken mark can't simply be undone.** `post 104 A`, `post 101 D`, `confirm 101 D`, and then
   `mark D yes` by mistake. That calls the ring off, and `mark D no` is refused, since 104 needs it.
4. **A mark can end a ring with nobody told.** `post 103 E`, `post 105 C`, and `mark E no`, killed once
   its journal entry is saved. Run again, it prints its usual line with no warning, though the ring is
   gone. With or without a kill, the members see only `No ring yet.`
5. **One restored record can drop a need unnoticed.** `post 105 A`, copy 105's record, `need 105 yes`,
   and put the copy back. `list` shows no need and no warning, and `post 101 E` offers 105 the ordinary
   space. If both records are restored from a ring that 105 confirmed before the need called it off,
   `confirm 101 E` moves 105 out of E.
6. **One record restored from before a mark stops all swaps.** Copy 101's record, `mark A yes`, and
   put the copy back. `list` and searches exit 3. So do `mark A yes` and `mark A no`, so the office has
   to edit the files. Should a mark mend its own space?
7. **One wrong date can outlast the mistake.** After `post 101 B` and `post 102 A --today 2072-01-08`,
   the ring lasts until 2072, and the daily sweep doesn't end it. And a last confirmation that was
   refused as expired completes its ring when it's repeated with `--today 2000-01-01`.
8. **A command that's waiting while the folder is restored reports a change that's lost.** With
   `mark A yes` waiting for a lock, rename the folder and put a backup in its place. The mark exits 0,
   but is made in the old folder. README.md does say to restore while no command is running.

### What's called proved
In a scratch copy, all 128 claims still proved with these six slips. The tests caught each one, and
README.md now calls those jobs only tested.
- `list` reads with no locks and no check for damage.
- `show` clears the resident's need.
- `withdraw UNIT SPACE` withdraws nothing.
- `mark` swaps `yes` and `no`.
- A withdrawal from a ring that disagrees frees no other member.
- A ring may have six members.

## 2027-01-08, at 257ecb7 (a second look)

**One minor bug: a slow sweep.** It takes a very large complex in which nearly everyone has many
wishes. No wrong move, lost change or panic was found.

### The bug: a sweep that has nothing to offer takes minutes
- **Input.** 15,000 units, where `Un` has the ordinary space `Sn`, and a lower number is nearer the
  entrance. Each posts 200 nearer spaces, or all of them if there are fewer: in Python,
  `random.Random(n).sample(range(n), min(n, 200))`. No ring is possible. Then run `sweep`.
- **The right answer.** `Swept: 0 expired, 0 offered.`, in seconds. README.md says that "a sweep of
  15,000 units takes seconds", and allows wishes for every space. On this folder a `list` or a `search`
  takes 0.2 s or less, and a Python script reads the records and shows that there's no ring in 1.4 s.
- **What it did.** It gave that answer after 96 s, and after 107 s when it was run again.

That folder was made by real posts. These had their wishes written into the records:

| Units | Wishes | Sweep |
|-|-|-|
| 15,000 | In 30 zones of 500, each wants the whole of the next nearer zone | 179 s |
| 5,000 | Each wants every nearer space | 75 s |
| 15,000 | Each wants 50 nearer spaces | 24 s |
| 15,000 | Each wants any 200 spaces, and 6,361 rings are offered | 14 s |
| 15,000 | The nearest 3,000 each want 200 nearer spaces | 3 s |

### What else was tried
- 18,570 staged races, over 245 pairs of commands. One was stopped at each open, lock, listing and
  rename in turn, while the other ran. They started from a ring that lacked one confirmation, a
  half-written move, a half-written mark and a pause. The exit codes and the records were always those
  of one command after the other, and none saw damage.
- 400 folders made by four older versions, 161 of them with a half-written change. `list` and `show`
  printed what the older version did, marks and sweeps worked, and all 208 rings completed.
- README.md's setup for several accounts. The group and modes were kept. With the files owned by
  someone else, and no power to override permissions, a move that was killed at each step was finished.
- A full disk, a 70 s stall during a move, slow syncs, SIGINT, SIGTERM and SIGHUP during a move, and the
  errors that network disks and old kernels give, all injected with `strace`.
- Rosters as spreadsheets save them, names such as `null` and `1e5`, mistyped withdrawals, and odd
  paths for the folder.

Still not tried: a real power cut, a real network disk, and a real second account.

### For the owner to decide
Each of these was seen. The numbers go on from the last review's, and so does the roster. "The ring" is
`post 101 B`, `post 102 A` and `confirm 101 B`.

9. **After exit 3, `show` may not be able to say what happened.** In the ring, let the disk fill once
   `confirm 102 A` has saved its journal entry. It exits 3 with `Use show to see whether the change
   was made`. `show 102` and `list` then exit 3 with that same advice. The two have swapped, but can't
   learn it until there's room. The same happens if 101's record is someone else's with mode 644, as
   it could be after it's mended by hand. Should `show` and `list` answer when they can't write?
10. **Copying a backup over the folder can bring back a later change.** Back up the ring, kill
    `confirm 102 A` once its entry is saved, and run `cp -a backup/. lot/`. `list` shows the two swapped,
    with no warning. If a post was killed after a swap, a backup from before that swap gives
    `101 and 102 both have space B`. README.md says to restore the folder whole, but not that
    the old one has to be moved away first.
11. **One stray file in journal/ stops everyone, even from withdrawing.** With a `Thumbs.db` or
    `desktop.ini` there, as Windows can leave on a share, `withdraw 101` exits 3 and names the file.
    And if a backup tool drops journal/ because it's empty, `list` exits 3 until it's made by hand.
12. **Ditto marks in a roster's extra column drop a resident.** Add a `note` column by hand, with a
    note that starts with `"` on one row and one that ends with `"` on a later row. That's valid CSV for
    one long note, so `init` leaves out each row after the first, up to and including the later one.
    Only its count shows that, and a unit can't be added afterward. Should it refuse a cell of
    several lines?
13. **On a slow disk, a sweep can keep `list` and `mark` out.** With 50 ms a sync and 100 expired rings,
    3 of 14 lists and marks exited 4 after their 10 s. Other residents' posts didn't wait. With 10 ms a
    sync, none gave up.
