# Notes

## Open questions
There are none.

## Rules that must always hold
1. A player who is serving a penalty is never credited with a goal or an assist, even in a draft. Half of a pair that's being typed isn't in the game.
2. One goal ends at most one penalty, and only one that had left the other team short, or a delayed minor of theirs that it wipes out.
3. Unless a goal ends it, a penalty lasts its full time. What's unserved carries into the next period, to the second.
4. The score always equals the recorded goals.
5. A team never has fewer players on the floor than the league allows. Further penalties wait their turn.
6. An event that's inserted later, or a penalty that's edited, gives the same sheet as if it had been typed right and on time. Only a team's penalties of one kind at one stoppage go by the order of entry, and an edited one keeps its place in that order, even after reopening.
7. A sheet is never saved unless both coaches have signed it as it stands.
8. No sheet is signed or saved while a penalty on it needs a server. One does exactly when it's a minor or major that costs a runner, and either of these is so:
   - The player who serves it is ejected at or after its call, and before its release. An ejection at the very end of the last period that has been played doesn't count.
   - It's a bench penalty, and when it's called its server still owes another bench penalty that costs a runner and is listed before it.
9. A minor that's wiped out never costs a runner, and never keeps anyone from being credited. No sheet says that anyone served it, and every other penalty names a server.
10. Every goal is charged to exactly one of the other team's rows under GOALIES, and each team's rows add up to the time played, to the second.
11. Nobody is a team's goalie while serving a penalty, or after an ejection.
12. No goalie change alters any penalty's start or release.
13. A draft that an earlier version opened still opens, with the same times, labels and score.

## Other rules
### Time and periods
- At one second, a penalty that runs out comes first, then a goal, then goalie changes with the home team's first, and then a penalty that's called. A queued minor or major that can begin at that second does so before the goal, unless it was cancelled. So a goal exactly 2:00 into a double minor ends the second half.
- The break between periods is one stoppage. So a goal at the buzzer wipes out a delayed minor that's entered at the next period's start, and a pull in the break applies to the next period.
- A blank period means the latest one that has an event. Overtime isn't ended by a goal, since the scorer just stops.
- All of the league's periods count as played, but an overtime does only if an event is typed in it or in a later one. Otherwise it has no column, and no time is carried into it.
- A release after the last period is shown in overtime while the game is tied, and otherwise as "end +1:30".

### Goals
- A goal is on a power play when the penalties leave its team more runners. An empty net's extra runner changes no label.
- A penalty shot is labeled as such, and frees nobody. It may have assists, and is timed like any other goal. During a pull, it's scored on the team's goalie.
- A goal has at most two assists, and credits nobody twice. Two goals can't share a second, and none can come before the period's clock has started.

### Penalties
- A player is released when the penalty runs out, and doesn't wait for a whistle. A goal that counts against no penalty changes no start or release.
- Queued penalties begin in the order that they were called, with majors first at one stoppage. Of two teams' penalties of one kind at one stoppage, the home team's are listed first.
- A cancelled penalty or a misconduct is served in full, costs no runner and needs no place in the queue. It also waits while a teammate serves an earlier one of the offender's. A game misconduct puts the player out for the rest of the game.
- If one team has more matching penalties, those entered first cancel. A team's first cancelled minor at a stoppage is the match of the other team's first, its second of their second, and so with majors.
- Ctrl-O is offered whether or not the rules cancel matching penalties, and only while the refused form is unchanged. The second of the pair has the first's time and kind. Deleting both is offered only if that would be accepted.

### Who serves
- An offender whose penalty a teammate serves may be credited.
- A teammate has to serve a later penalty for a player who was ejected. One also has to serve a minor or major for a player who is sitting out a misconduct or a cancelled penalty, and a player who's already in the box can't stand in for another offender's. Those last two don't apply to a minor or major that's itself cancelled.
- A penalty that needs a server is worked out as if the player on it served. So two bench minors that are given to one player run in turn until another is named.
- A minor that's wiped out may be given to a player who's off. A server who was typed for it is kept, and stays on the roster, in case the goal goes. Without one, any change that would have the minor served is refused.

### Goalies
- A team has at most one goalie change in a second, so it has one in a break. A change that alters nothing is accepted.
- When a pull ends, the same goalie is back unless another has gone in. An ejection doesn't end a pull.
- A team's goalie is not recorded from their ejection until another goes in. That's so even for one who goes in at the very stoppage of their ejection, which is accepted. Having no recorded goalie doesn't stop a pull or a signature.
- A goalie who's pulled still can't serve a penalty, and one who's ejected counts as the goalie for that whole stoppage. A penalty form that's refused because of a goalie puts the cursor in "Served by".
- Everyone who went in has a row under GOALIES, in the order that they first did, even with no time. "Empty net" and "Not recorded" follow, where they have any time or goals.

### Rosters and the league's rules
- Sweater numbers run from 0 to 99, and #0 and #00 are one number. A player who gets a new number keeps their events, and one who is named in an event can't be deleted.
- A team counts as unnamed while it's called Home, or Visitors for the visiting team. Its field is then empty, and may be left so. A name that was given can't be blanked.
- A change to the rules keeps each event's period number and clock reading as typed, and is refused if one no longer fits. So with four periods in place of three, OT becomes P4, and with two, P3 becomes OT.
- A game gets its own copy of the rules at its first change, when its draft begins. After that, `--rules` doesn't change them.
- `l` always writes the league's rules, so the last window to press it wins. The Rules page compares a game's rules with the league's as this window last read or wrote them.

### The screen and the printed sheet
- The list of events says Home and Visitors where the window is too narrow to tell the teams' names apart. On the Game page, "needs a server" takes the place of "queued" or "goal", which the detail still gives.
- The boxes on the Game page are as the clock starts again after the selected event's whole stoppage. Each lists its penalties in the order that they begin. Of more than seven it lists six, and then a line such as "+3 more". It chooses those that cost a runner, and then those that begin first.
- On the Review page and in sheet.txt, details wrap at 77 columns and keep their indent. A wider row that has a tag or needs a server gives up its alignment, and then the end of the team's name. A goal that has both tags gives EA first.

### Undo and signatures
- Undo goes back to when the program was started. Its warning after a signature or `l` still comes after moving about, a refused entry or an edit that alters nothing.
- Signatures come back if a change is undone or typed back. Only each coach's latest is kept, so undo doesn't bring back an older one.

### Drafts and saving
- Only one window can have a game open.
- A draft holds no signatures, so quitting before the second loses the first. Its penalties count as entered in the order that it lists them, and one that's deleted and typed again counts as entered last.
- sheet.txt is written at each signature that leaves the sheet signed by both. From then it isn't called saved until a write succeeds or the game is opened again. The Review page goes by the file as this window last read or wrote it. Quitting looks again, names the sheet or the draft only if it's there, and doesn't put back a file that was moved.
- A sheet.txt counts as saved only if it's the current sheet with both coaches' lines, though its details needn't be wrapped. The Review page shows them wrapped. So an earlier version's file counts as changed if a penalty on it now needs a server, or if it names a server for a minor that's wiped out.
