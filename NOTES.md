# Notes

## Open questions
- **May someone who needs an accessible space move to another accessible one?** Taken as yes. "Moved
  out of one" is read as being left without one.
- **May someone who doesn't need an accessible space take one?** Taken as yes, if its holder doesn't
  need it either. The spec only protects those who have one.
- **How short is a short ring?** Taken as two to five residents.
- **Should a ring expire if a member never answers?** The spec gives no deadline, so it doesn't. Any
  member can end it by withdrawing.
- **Who may act for a resident?** The spec has no sign-in, so the terminal is trusted to name the
  resident who is using it.
- **What happens when people move in or out?** A resident is a unit (a flat), and the units and
  spaces are fixed when the folder is made. There are no vacant spaces.
- **Should a restored record always be noticed?** Today it isn't. If a ring is called off and offered
  again, a record restored from the first brings back its confirmation, and the resident can move
  without confirming again. Giving each offer its own number would catch that, but changes the saved
  files. It wouldn't catch a withdrawn wish that comes back.
- **Should calling a ring off search again for its members?** Today it doesn't, so two residents who
  want each other's spaces can both see "No ring yet" until one of them posts or searches. The same
  goes for `need UNIT no`. Searching would make a withdrawal read every record.
- **Should a post or a new need be refused if the resident has just moved?** Today both are accepted,
  and print the new space. Someone whose `need UNIT yes` comes just after the last confirmation has
  lost their accessible space, yet it exits with 0. A post doesn't mention the move, and a withdrawal
  after it is no longer refused as too late. The alternative is to have them acknowledge the move.
- **Should there be a command to mend a damaged folder?** Today it's done by hand. Until then, members
  of a ring whose records disagree can't even withdraw, and `list` doesn't report that kind of damage.

## Rules that must always hold
1. I always have exactly one space, and nobody else has it too.
2. I keep my own space, or get one that I asked for and haven't withdrawn.
3. I never move until I, and everyone else in my ring, have confirmed that move.
4. Everyone in my ring moves or nobody does, even if a terminal dies halfway.
5. If I'm told that my withdrawal worked, I don't move. If the ring completed first, I'm told so.
6. If I need an accessible space and have one, I'm never left without one.
7. Terminals never wait for each other forever, and a dead one holds nobody up.

## Other rules
- A resident is in one ring at a time, and stays in it even if a shorter one becomes possible.
- Of equally short rings, the one with the searcher's earliest wish is offered.
- A wish is for a space, whoever has it by then.
- A post is refused whole if it names the resident's own space, an unknown one, or one that would
  leave them without the accessible space that they need.
- Someone who needs an accessible space but doesn't have one may move to any space that they post.
- A member can withdraw even after confirming, until the last member confirms.
- When a ring is called off, its confirmations are dropped and its other wishes stay. No new ring is
  sought for its members until they, or others who could share one with them, post or search.
- A new need calls off a ring that would take the resident's accessible space. The wishes that it
  rules out stay listed, and count again if the need ends.
- A completed ring clears its members' wishes. Until they post again, their withdrawals are refused
  as too late, and repeating their confirmation is harmless.
- Withdrawing a space that isn't wished for does nothing, but naming one's own space or an unknown
  one is refused.
- A name is 1 to 100 bytes of Hangul syllables, Latin letters, digits and inner hyphens. It has to be
  typed as the roster has it, and no two units or spaces there may differ only in case.
- A damaged record stops the commands that read it, which include every search, list and
  confirmation. A damaged journal entry stops them all.
- If two records hold one space, or a record's space isn't as the roster had it, every search, list
  and confirmation stops with exit code 3 and names the units, until the files are mended by hand.
  So no ring is offered or completed. The other commands read only their own ring's records, and go
  on working.
