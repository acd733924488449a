# Notes

## Open questions about the spec
SPEC.md doesn't give the league's rule book, so these are decisions for the owner to confirm.
- **Is a draft "saving"?** The sheet is saved only when both coaches have signed. But a scorer mustn't lose a game to a flat battery, so the entries are also kept in a draft, which holds no signatures.
- **What if a forgotten event makes a later goal impossible,** as when it puts that goal's scorer in the box? The change is refused, and the message names the goal to correct first.
- **Which penalty does a goal count against?** A minor before a major, and of two alike, the one that began first. It counts against no other, so a goal that ends a minor isn't one of the two that end a major.
- **Which penalties cancel, if one team has more?** Those entered first. Only a minor cancels a minor, and only a major a major.
- **Does a player wait for a whistle?** Some leagues hold a player in the box until the next stoppage, after a cancelled penalty or while another is queued. Stoppages aren't recorded, so the release time is when the penalty runs out.
- **Must a teammate be named to serve an ejected player's major?** Only if it's called after the ejection. With a major and a game misconduct together, "Served by" may be left blank, and then nothing stops the teammate who really sat from being credited with a goal. The alternative is to refuse until one is named.
- **Is the bench one offender?** Yes: a player who's in the box for one bench minor may be given another, which waits, so the team is one short and not two. The alternative is to ask for another player.
- **May a player who's sitting out serve a minor or major that's cancelled?** Yes, afterward. But penalties are entered one at a time, so if both players of a pair are sitting out, the first needs a teammate's number until the second is in. The alternative is always to ask for a teammate.
- **Can a goal end a queued minor at the second when it begins?** Yes, with no time served, as when a goal comes exactly 2:00 into a double minor. The alternative is that such a goal frees nobody.
- **Is a penalty shot like any other goal?** It may have assists, and it can't share a second with another goal or come before the period's clock has started, though it's taken with the clock stopped.
- **Was an overtime played, if it has no goal or penalty?** The sheet can't tell. It has no column for it and no time carried into it, though a tied game's late release is shown in OT. The alternative is for the scorer to say when the game ended.
- **Should overtime stay overtime if the number of periods changes?** It doesn't: with four periods in place of three, OT becomes P4, and with two, P3 becomes OT. The alternative is to refuse that change.
- **Can a team have both a #0 and a #00?** No, they're one number.

## Rules that must always hold
1. A player who is serving a penalty is never credited with a goal or an assist.
2. One goal ends at most one penalty, and only a penalty that had left the other team short.
3. Unless a goal ends it, a penalty lasts its full time. What's unserved carries into the next period, to the second.
4. The score always equals the recorded goals.
5. A team never has fewer players on the floor than the league allows. Further penalties wait their turn.
6. A forgotten event that's inserted later gives the same sheet as if it had been entered on time. Only a team's penalties of one kind at one stoppage go by the order of entry.
7. A sheet is never saved unless both coaches have signed it as it stands.

## Other rules
- Players on the floor are counted as runners, without the goalie. A pulled goalie isn't recorded.
- A goal is on a power play when its team has more runners. A penalty shot is labeled as such, and frees nobody.
- At one second, a penalty that runs out comes first, then a goal, and then a penalty that's called. A queued minor or major that can begin at that second does so before the goal, unless it was cancelled. A goal that counts against no penalty changes no start or release. The break between periods is one stoppage.
- A cancelled penalty or a misconduct is served in full, costs no runner and needs no place in the queue. A game misconduct puts the player out for the rest of the game.
- Queued penalties begin in the order that they were called, with majors first at one stoppage. Of two teams' penalties of one kind at one stoppage, the home team's are listed first.
- A player serves one penalty at a time, beginning with those that cost a runner. A misconduct or a cancelled penalty also waits while a teammate serves one of the offender's that costs a runner or comes earlier.
- A player whose penalty is still queued counts as serving it. An offender whose penalty a teammate serves may be credited, and the teammate may not.
- A teammate has to serve a later penalty for a player who was ejected, and a minor or major for one who is sitting out a misconduct or a cancelled penalty. A player who's already in the box can't stand in for another offender's minor or major. Those two don't apply to a minor or major that's itself cancelled, since it costs no runner.
- A goal has at most two assists, and credits nobody twice. Two goals can't share a second, and none can come before the period's clock has started.
- Sweater numbers run from 0 to 99. A player who gets a new number keeps their events, and one who is named in an event can't be deleted.
- A blank period means the latest one that has an event. Overtime isn't ended by a goal, since the scorer just stops.
- The list of events says Home and Visitors where the window is too narrow to tell the teams' names apart.
- The boxes on the Game page are as the clock starts again after the selected event's whole stoppage. Each lists at most seven penalties, those that begin first, even if they're misconducts and a minor is left out.
- A release after the last period is shown in overtime while the game is tied, and otherwise as "end +1:30".
- A change to the rules keeps each event's period number and clock reading as typed, and is refused if one no longer fits. A game keeps its own copy of the rules from its first change, when its draft begins. After that, `--rules` doesn't change them.
- Any change takes both signatures off, and so does quitting before the second. They come back if the change is undone or typed back, since the game is again the one that was signed. Only each coach's latest signature is kept.
- A saved sheet.txt stays as it is until both coaches sign again. From then on, it isn't called saved until a write succeeds or the game is opened again.
- `l` always writes the league's rules, so the last window to press it wins. The Rules page compares a game's rules with the league's as this window last read or wrote them.
- Undo goes back to when the program was started. Only one window can have a game open.
