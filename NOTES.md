# Notes

## Open questions
- **Should rule 15 hold even if one record is restored alone?** A member's record from between their
  confirmation and the mark brings that confirmation back, as it would a withdrawn wish. The mark could
  give the offer a new id, but any member's record from before it would then make the ring disagree.

## Rules that must always hold
1. I always have exactly one space, and nobody else has it too.
2. I keep my own space, or get one that I asked for and haven't withdrawn.
3. I never move until I, and everyone else in my ring, have confirmed that move. I move only on a
   confirmation that I gave to this very offer.
4. Everyone in my ring moves or nobody does, even if a terminal dies halfway.
5. If I'm told that my withdrawal worked, I don't move. If the ring completed first, I'm told so.
6. If I need an accessible space and have one, I'm never left without one.
7. Terminals never wait for each other forever, and a dead one holds nobody up.
8. Withdrawing from a ring that disagrees moves nobody, and ends no other ring.
9. A post never clears the news of my move without printing it, unless it's killed or its output or
   disk fails.
10. Once my offer has a last day, that day never changes, and the offer never moves me after it.
11. A sweep moves nobody, loses no wish, and ends only expired rings, even when it races with the last
    confirmation.
12. I'm paused only if my ring expired without my confirmation, and I'm then offered no ring until I
    post or search.
13. A mark moves nobody, and changes nobody's wishes or need.
14. A mark is made whole or not at all, even if it's killed or races with another command, and it
    never makes a sound folder look damaged.
15. I never move to an ordinary space on a confirmation that I gave while it was accessible, even if
    the mark races with the last confirmation or is killed.
16. If `init` succeeds, every resident's line in the roster is in the folder.
17. A stray file in the journal, whose name is hidden or doesn't end in `.json`, changes no answer.

## Other rules
- The terminal is trusted to name the resident who is using it.
- A resident is a unit (a flat). The units and spaces are fixed when the folder is made, and no space
  is vacant. Only a mark changes whether a space is accessible, and the terminal is trusted to know
  that it's the office who asks.
- After a mark, every command treats the space as if the roster had said so, whoever has it by then.
  Wishes that the mark rules out stay listed, and count again if it's undone. A mark starts no search
  and ends no pause. Marking a space as what it already is changes nothing.
- A confirmation that a mark takes away counts as never given, so a sweep pauses that member if the
  ring expires. That holds even if it had expired before the mark.
- A mark that an older version made took no confirmation away, and the records don't show which it
  would have. Those confirmations still count.
- A confirmation is given when it's saved. So one that waited for a mark's locks comes after the mark.
- Someone who needs an accessible space may move to another. Anyone may take one whose holder doesn't
  need it.
- A ring has two to five members.
- A command's date is `--today`, or else the date in Korea when it starts. It exits with 2 unless
  that's in the years 2000 to 2999, even if the date came from the clock.
- An offer's last day is seven days after it's made. After that day the ring has expired, and each
  member's confirmation is refused as expired, whichever space it names. It holds its members until a
  sweep ends it, or a withdrawal, a need or a mark calls it off, which pauses nobody.
- A sweep ends each expired ring, and pauses the members who hadn't confirmed. If restored records
  show that all had, it prints `Paused: nobody.` Then, in the roster's order, it offers each free
  resident who isn't paused the ring that their search would find.
- Someone who is freed while a sweep is making its offers may be left for the next sweep.
- Only a resident's own `search` or accepted `post` ends their pause. It outlasts a withdrawal of all
  their wishes, though they then see `No wishes.` A search that damage stops leaves them paused.
- A ring from before offers had last days doesn't expire until a sweep has given it one, seven days
  from that sweep. That prints nothing, and keeps its confirmations.
- `rings` and a sweep's `Expired` lines go in the roster's order of each ring's first member, who is
  the one that it was found for.
- A resident is in one ring at a time, and stays in it even if a shorter one becomes possible.
- Of equally short rings, the one with the searcher's earliest wish is offered.
- A wish is for a space, whoever has it by then.
- A post is refused whole if it names the resident's own space, an unknown one, or one that would
  leave them without the accessible space that they need.
- Someone who needs an accessible space but doesn't have one may move to any space that they post.
- A member can withdraw even after confirming, until the last member confirms.
- When a ring is called off, its confirmations are dropped and its other wishes stay. No new ring is
  sought for its members until they, or others who could share one with them, post or search, or the
  office sweeps.
- A new need calls off a ring that would take the resident's accessible space. The wishes that it
  rules out stay listed, and count again if the need ends. Ending a need starts no search.
- A completed ring clears its members' wishes. Until they post again, their withdrawals are refused
  as too late, and repeating their confirmation is harmless.
- A post or a new need after a move is accepted, with no acknowledgment.
- The first accepted post after a move prints `Moved from A to B: the ring is complete.` just before
  `Posted.`, with bare space names, even if its search then fails. Later posts don't, and withdrawals
  work again. A refused post doesn't use it up.
- Withdrawing a space that isn't wished for does nothing, but naming one's own space or an unknown
  one is refused.
- A name is 1 to 100 bytes of Hangul syllables, Latin letters, digits and inner hyphens. It has to be
  typed as the roster has it, and no two units or spaces there may differ only in case.
- In a roster's cell, a carriage return by itself counts as a line break too.
- Records from different offers disagree, even if the members are the same. Two offers from before
  offers had ids aren't told apart. Such a ring keeps its confirmations, and can complete.
- Records that give one offer different last days disagree, as they do if only some give one. They
  still name the same offer, so one member's withdrawal frees them all.
- In a ring whose records disagree, `withdraw UNIT` with no spaces gives its usual answer. It clears
  that resident's wishes, and frees every member whose record names the same offer. They keep their
  wishes and lose their confirmations, and no other record changes. It exits with 3 if there's also
  damage that stops `list`, since the ring may have completed. The resident's other commands exit
  with 3, and suggest it. Any other damage is mended by hand.
- `list` warns on standard error, in one line for each unit whose record names a ring that disagrees.
  It still prints the list, and exits with 0. A sound folder never gets a warning. `rings` and `sweep`
  warn in the same way, and leave that ring out.
- A mark exits with 3 if `list` would warn of the space's holder, even if it would change nothing. A
  holder whose own record names no ring isn't in one, whatever other records say.
- A ring also disagrees if a member is paused or wouldn't take the space that it offers, or if a
  record's list of members leaves out its own unit, repeats one or has an unknown one.
- A damaged record stops the commands that read it, which include every search, list,
  confirmation, mark, `rings` and `sweep`. A damaged journal entry stops them all.
- If two records hold one space, or a record's space isn't as the roster or its latest mark had it,
  every search, list, confirmation, mark, `rings` and `sweep` stops with exit code 3 and names the
  units, until the files are mended by hand. So no ring is offered, completed or swept. The other
  commands read only their own ring's records, and go on working if those agree.
