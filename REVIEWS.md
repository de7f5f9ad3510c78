# Reviews

## 2027-01-08, at b00c77e (after `mark`)

**No bug found.**

### What was tried
- 30,000 random commands through the built program, on 4 to 12 units, against a separate model.
  About 4,400 were killed, or given a disk error, at a random system call, and later commands ran on
  what they left. Each change was whole or absent, and no folder looked damaged.
- Twelve terminals at once on 8 units, and eight on 15,000, posting, confirming, withdrawing, marking
  and sweeping. No mark was lost, and no command saw damage or gave up waiting.
- 15,000 units with 100-byte names, and a ring of five who each want nearly every space: under 0.3 s
  for each post, mark and confirmation. A sweep with 20 wishes for all 15,000 took 10 s. Three sweeps
  at once offered as many rings as one does.
- Edge dates and waits, names such as `yes`, `help` and `007`, odd and cut rosters, `list` piped into
  `init`, links, one folder inside another, cut, missing and restored files, and closed or full output.

Not tried: power cuts, network disks, and terminals with different accounts.

### For the owner to decide
Each of these was seen, and follows from README.md or NOTES.md, but could hurt someone. Each starts
from this roster, on 2027-01-08:

    unit,space,accessible,needs_accessible
    101,A,no,no
    102,B,no,no
    103,C,yes,yes
    104,D,no,yes
    105,E,yes,no

1. **Someone who needs an accessible space can agree to one and get an ordinary one.** `post 104 E`,
   `post 105 D`, and `confirm 104 E`, which shows `D -> E (accessible)`. Then `mark E no` and
   `confirm 105 D` move 104 to E and clear their wishes, with no warning to anyone. The ticket says
   that the ring goes on, and rule 6 protects only those who have such a space already. Should the
   mark warn, or ask 104 to confirm again?
2. **A refused mark leaves a space on offer as accessible when it no longer is.** C is repainted, and
   `mark C no` is refused, since 103 needs it. `need 105 yes`, `post 103 E`, `post 105 C` and both
   confirmations then move 105 out of a real accessible space into C, and `mark C no` is refused
   again. The way round (`need 103 no`, the mark, `need 103 yes`) works, but only NOTES.md gives it.
   This bears on the first open question there.
3. **A mistaken mark can't simply be undone.** `post 104 A`, `post 101 D`, `confirm 101 D`, and then
   `mark D yes` by mistake. That calls the ring off, and `mark D no` is refused, since 104 needs it.
4. **A mark can end a ring with nobody told.** `post 103 E`, `post 105 C`, and `mark E no`, killed once
   its journal entry is saved. Run again, it prints its usual line with no warning, though the ring is
   gone. With or without a kill, the members see only `No ring yet.`
5. **One restored record can drop a need unnoticed.** `post 105 A`, copy 105's record, `need 105 yes`,
   and put the copy back. `list` shows no need and no warning, and `post 101 E` offers 105 the ordinary
   space. If both records are restored from a ring that 105 confirmed before the need called it off,
   `confirm 101 E` moves 105 out of E.
6. **One record restored from before a mark stops all swaps.** Copy 101's record, `mark A yes`, and
   put the copy back. `list` and searches exit 3. So do `mark A yes` and `mark A no`, so the office has
   to edit the files. Should a mark mend its own space?
7. **One wrong date can outlast the mistake.** After `post 101 B` and `post 102 A --today 2072-01-08`,
   the ring lasts until 2072, and the daily sweep doesn't end it. And a last confirmation that was
   refused as expired completes its ring when it's repeated with `--today 2000-01-01`.
8. **A command that's waiting while the folder is restored reports a change that's lost.** With
   `mark A yes` waiting for a lock, rename the folder and put a backup in its place. The mark exits 0,
   but is made in the old folder. README.md does say to restore while no command is running.

### What's called proved
In a scratch copy, all 128 claims still proved with these six slips. The tests caught each one, and
README.md now calls those jobs only tested.
- `list` reads with no locks and no check for damage.
- `show` clears the resident's need.
- `withdraw UNIT SPACE` withdraws nothing.
- `mark` swaps `yes` and `no`.
- A withdrawal from a ring that disagrees frees no other member.
- A ring may have six members.
