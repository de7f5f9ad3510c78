# Notes

## Rules that must always hold
README.md's limits say what a restored record or a wrong date can undo.

1. I always have exactly one space, and nobody else has it too.
2. I keep my own space, or get one that I asked for and haven't withdrawn.
3. I never move until I, and everyone else in my ring, have confirmed that move in this very offer. A
   confirmation that I gave while the space was accessible never moves me to it once it's ordinary,
   even if the mark races with the last confirmation or is killed.
4. A change is made whole or not at all, even if a terminal dies halfway or races with another. So
   everyone in my ring moves or nobody does, and a mark never makes a sound folder look damaged.
5. If I'm told that my withdrawal worked, I don't move. If the ring completed first, I'm told so.
6. If I need an accessible space and have one, I'm never left without one.
7. Terminals never wait for each other forever, and a dead one holds nobody up.
8. A post never clears the news of my move without printing it, unless it's killed or its output or
   disk fails.
9. Once my offer has a last day, that day never changes, and the offer never moves me after it.
10. I'm paused only if my ring expired without my confirmation, and I'm then offered no ring until I
    post or search.
11. A sweep or a mark moves nobody, and changes nobody's wishes or need. A sweep ends only expired
    rings, even when it races with the last confirmation.
12. Withdrawing from a ring that disagrees moves nobody, and ends no other ring.
13. If `init` succeeds, every resident's line in the roster is in the folder.
14. A stray file in the journal, whose name is hidden or doesn't end in `.json`, changes no answer.

## Other rules
These are the ones that neither SPEC.md nor README.md gives.

### Names
- A name is 1 to 100 bytes of Hangul syllables, Latin letters, digits and inner hyphens. It has to be
  typed as the roster has it, and no two units or spaces there may differ only in case.
- In a roster's cell, a carriage return by itself counts as a line break.

### Wishes and needs
- A wish or a mark is for a space, whoever has it by then.
- A post or a withdrawal is refused whole if one of its spaces is refused or unknown. Withdrawing a
  space that isn't wished for does nothing.
- Someone who needs an accessible space may move to another, or to any space if they don't have one.
  Anyone may take an accessible space whose holder doesn't need it.
- Wishes that a need or a mark rules out stay listed, and count again if it's undone. Ending a need
  starts no search.

### Rings
- A resident is in one ring at a time, and stays in it even if a shorter one becomes possible.
- Of equally short rings, the one with the searcher's earliest wish is offered.
- A member can withdraw even after confirming, until the last member confirms.
- When a ring is called off, its confirmations are dropped and its other wishes stay. No new ring is
  sought for its members until they, or others who could share one with them, post or search, or the
  office sweeps.
- A completed ring clears its members' wishes. The line that tells of the move at their next post has
  bare space names. A refused post doesn't use it up.
- A confirmation is given when it's saved, so one that waited for a mark's locks comes after the mark.
  One that a mark takes away counts as never given, so a sweep pauses that member if the ring expires,
  or had expired before the mark.

### Last days, sweeps and pauses
- A date from the clock has to be in the years 2000 to 2999 too, or the command exits with 2.
- After a ring's last day, each member's confirmation is refused as expired, whichever space it names.
  The ring holds its members until a sweep ends it or it's called off.
- A ring from before offers had last days doesn't expire until a sweep has given it one, which prints
  nothing.
- `rings` and a sweep's `Expired` lines go in the roster's order of each ring's first member, who is
  the one that it was found for.
- If restored records show that all of an expired ring had confirmed, a sweep prints `Paused: nobody.`
- Someone who is freed while a sweep is making its offers may be left for the next sweep.
- A pause outlasts a refused post, a search that damage stops, and a withdrawal of all wishes, though
  the resident then sees `No wishes.`

### Damage
- A ring's records disagree if they're from different offers, even with the same members, or if they
  don't all give the same last day. They also disagree if a member is paused or wouldn't take the space
  that the ring offers, or if a list of members leaves out its own unit, repeats one or has an unknown
  one.
- Records name the same offer if they have the same members and id, whatever their last days. A ring
  from before offers had ids keeps its confirmations, and can complete.
- A withdrawal from a ring that disagrees gives its usual answer, and the resident's other commands
  suggest it. The other members whom it frees keep their wishes, and lose their confirmations.
- `list` prints the list and exits with 0, even if it warns.
- A mark exits with 3 if `list` would warn of the space's holder, even if it would change nothing. A
  holder whose own record names no ring isn't in one, whatever other records say.
- A damaged record stops the commands that read it, until it's mended by hand. Every search, list,
  confirmation, mark, `rings` and `sweep` reads them all. The other commands read only their own ring's
  records, and go on working if those agree.
- A mark that an older version made took no confirmation away, and the records don't show which it
  would have. Those confirmations still count.
