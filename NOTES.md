# Notes

## Open questions about the spec
SPEC.md doesn't give the league's rule book, so these are decisions for the owner to confirm.
- **Is a draft "saving"?** The sheet is saved only when both coaches have signed. But a scorer mustn't lose a game to a flat battery, so the entries are also kept in a draft, which holds no signatures.
- **What if a forgotten event makes a later goal impossible,** as when it puts that goal's scorer in the box? The change is refused, and the message names the goal to correct first.
- **Which penalty does a goal count against?** A minor before a major, and of two alike, the one that began first. It counts against no other, so a goal that ends a minor isn't one of the two that end a major.
- **Which penalties cancel, if one team has more?** Those entered first. Only a minor cancels a minor, and only a major a major.

## Rules that must always hold
1. A player who is serving a penalty is never credited with a goal or an assist.
2. One goal ends at most one penalty, and only a penalty that had left the other team short.
3. Unless a goal ends it, a penalty lasts its full time. What's unserved carries into the next period, to the second.
4. The score always equals the recorded goals.
5. A team never has fewer players on the floor than the league allows. Further penalties wait their turn.
6. A forgotten event that's inserted later gives the same sheet as if it had been entered on time.
7. A sheet is never saved unless both coaches have signed it as it stands.
