# Notes

## Open questions
- **May someone who needs an accessible space move to another accessible one?** Taken as yes. "Moved
  out of one" is read as being left without one.
- **May someone who doesn't need an accessible space take one?** Taken as yes, if its holder doesn't
  need it either. The spec only protects those who have one.
- **How short is a short ring?** Taken as two to five residents.
- **Should a ring expire if a member never answers?** The spec gives no deadline, so it doesn't. Any
  member can end it by withdrawing.
- **Who may act for a resident?** The spec has no sign-in, so the terminal is trusted to name the
  resident who is using it.
- **What happens when people move in or out?** A resident is a unit (a flat), and the units and
  spaces are fixed when the folder is made. There are no vacant spaces.

## Rules that must always hold
1. I always have exactly one space, and nobody else has it too.
2. I keep my own space, or get one that I asked for and haven't withdrawn.
3. I never move until I, and everyone else in my ring, have confirmed that move.
4. Everyone in my ring moves or nobody does, even if a terminal dies halfway.
5. If I'm told that my withdrawal worked, I don't move. If the ring completed first, I'm told so.
6. If I need an accessible space and have one, I'm never left without one.
7. Terminals never wait for each other forever, and a dead one holds nobody up.
