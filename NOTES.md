# Notes

## Rules that must always hold
1. A player who is serving a penalty is never credited with a goal or an assist, even in a draft. Half of a pair that's being typed isn't in the game.
2. One goal ends at most one penalty, and only one that had left the other team short, or a delayed minor of theirs that it wipes out.
3. Unless a goal ends it, a penalty lasts its full time. What's unserved carries into the next period, to the second.
4. The score always equals the recorded goals.
5. A team never has fewer players on the floor than the league allows. Further penalties wait their turn.
6. A forgotten event that's inserted later gives the same sheet as if it had been entered on time. Only a team's penalties of one kind at one stoppage go by the order of entry.
7. A sheet is never saved unless both coaches have signed it as it stands.
8. No sheet is signed or saved while a penalty on it needs a server.
9. A penalty needs a server exactly when it's a minor or major that costs a runner, and either of these is so:
   - The player who serves it is ejected at or after its call, and before its release. An ejection at the very end of the last period that has been played doesn't count.
   - It's a bench penalty, and when it's called its server still owes another bench penalty that costs a runner and is listed before it.
10. A draft that an earlier version opened still opens, with the same times, labels and score.
11. Every goal is charged to exactly one of the other team's rows under GOALIES, and each team's rows add up to the time played, to the second.
12. Nobody is a team's goalie while serving a penalty, or after an ejection.
13. No goalie change alters any penalty's start or release.
14. A minor that's wiped out never costs a runner, and never keeps anyone from being credited. No sheet says that anyone served it, and every other penalty names a server.
15. A game with no delayed penalty has the same sheet as before penalties could be delayed.
16. A penalty that's edited gives the same sheet as if it had been typed right. It keeps its place in the order of entry, even after reopening.

## Other rules
- Players on the floor are counted as runners, without the goalie. A team with an empty net has one more, except for a penalty shot. That runner changes no label, queue or release.
- A goal is on a power play when the penalties leave its team more runners. A penalty shot is labeled as such, and frees nobody. It may have assists, and is timed like any other goal.
- A power-play goal counts against a minor before a major, and of two alike, the one that began first. It counts against no other, so a goal that ends a minor isn't one of the two that end a major.
- A goal wipes out a delayed minor that's called against the other team at its second, unless it's a penalty shot, it ends a running minor, or the rules don't end a minor with one goal. Of several, it wipes out the one that was entered first. So a power-play goal ends a running minor, and the delayed one is served. Against a team that's short only for a major, it wipes out the delayed minor and doesn't count toward the major. A goal at the buzzer also wipes out one that's entered at the next period's start.
- A minor that's wiped out cancels nothing and is in no box, but adds its length to the offender's penalty time. Nobody serves it, so it needs no teammate even if it's given to the bench, to a goalie or to a player who's off, and its detail names no server. One that was typed is kept, and stays on the roster, in case the goal goes. Without one, any change that would have the minor served is refused. Any other delayed penalty is served as usual.
- Only a minor cancels a minor, and only a major a major. If one team has more, those entered first cancel.
- A player is released when the penalty runs out, and doesn't wait for a whistle.
- At one second, a penalty that runs out comes first, then a goal, then goalie changes with the home team's first, and then a penalty that's called. A queued minor or major that can begin at that second does so before the goal, unless it was cancelled. So a goal exactly 2:00 into a double minor ends the second half. A goal that counts against no penalty changes no start or release. The break between periods is one stoppage.
- A cancelled penalty or a misconduct is served in full, costs no runner and needs no place in the queue. A game misconduct puts the player out for the rest of the game.
- Queued penalties begin in the order that they were called, with majors first at one stoppage. Of two teams' penalties of one kind at one stoppage, the home team's are listed first.
- A player serves one penalty at a time, beginning with those that cost a runner. A misconduct or a cancelled penalty also waits while a teammate serves one of the offender's that costs a runner or comes earlier.
- A player whose penalty is still queued counts as serving it. An offender whose penalty a teammate serves may be credited, and the teammate may not.
- A teammate has to serve a later penalty for a player who was ejected, and a minor or major for one who is sitting out a misconduct or a cancelled penalty. A player who's already in the box can't stand in for another offender's minor or major. Those two don't apply to a minor or major that's itself cancelled, since it costs no runner. So if both players of a matching pair are sitting out, the two are entered together.
- A penalty that needs a server is accepted, and is worked out as if the player on it served. So two bench minors that are given to one player run in turn until another is named. On the Game page, "needs a server" takes the place of "queued" or "goal", which the detail still gives.
- A team has at most one goalie change in a second, so it has one in a break. A change that alters nothing is accepted.
- A pull lasts until that team's next change, the next goal by either team, or the end of the period. Unless another has gone in, the same goalie is then back. A pull in the break applies to the next period. It makes an overtime count as played only if it's typed with that overtime's time.
- A team's goalie is not recorded until one goes in, and again from their ejection until another does. That doesn't stop a pull or a signature, and an ejection doesn't end a pull.
- A team's goalie, even while pulled, can't serve a penalty of any timed kind, cancelled or not. One who's replaced at a stoppage may serve a penalty called there, but one who's ejected counts as the goalie for that whole stoppage. Nobody can go in between the call and the release of a penalty that they serve, or after their ejection. A penalty form that's refused for any of these puts the cursor in "Served by".
- A player who goes in at the very stoppage of their ejection, as within one break, is accepted, since changes come first. The team's goalie is then not recorded.
- A goal is tagged EA if its own team's net was empty, and then EN if the other's was. A penalty shot has neither tag, and is scored on the team's goalie even during a pull.
- Only a game with a goalie change has a GOALIES section. Everyone who went in has a row there, in the order that they first did, even with no time. "Empty net" and "Not recorded" follow, where they have any time or goals.
- A change that would make another event impossible, as by putting a goal's scorer in the box, is refused. The message names the event to correct first.
- The offer of a matching penalty is made whether or not the rules cancel them, and lapses if the refused form is changed. The second of the pair has the first's time and kind.
- A team's first cancelled minor at a stoppage is the match of the other team's first, its second of their second, and so with majors. Deleting both is offered only if that would be accepted.
- A goal has at most two assists, and credits nobody twice. Two goals can't share a second, and none can come before the period's clock has started.
- Sweater numbers run from 0 to 99, and #0 and #00 are one number. A player who gets a new number keeps their events, and one who is named in an event can't be deleted.
- A team counts as unnamed while it's called Home, or Visitors for the visiting team. Its field is then empty, and may be left so. A name that was given can't be blanked.
- A blank period means the latest one that has an event. Overtime isn't ended by a goal, since the scorer just stops.
- All of the league's periods count as played, but an overtime does only if it or a later one has a goal, a penalty or a goalie change. Otherwise it has no column, and no time is carried into it.
- The list of events says Home and Visitors where the window is too narrow to tell the teams' names apart.
- On the Review page and in sheet.txt, details wrap at 77 columns and keep their indent. A wider row that has a tag or needs a server gives up its alignment, and then the end of the team's name.
- The boxes on the Game page are as the clock starts again after the selected event's whole stoppage. Each lists its penalties in the order that they begin. Of more than seven it lists six, and then a line such as "+3 more". It chooses those that cost a runner, and then those that begin first.
- A release after the last period is shown in overtime while the game is tied, and otherwise as "end +1:30".
- A change to the rules keeps each event's period number and clock reading as typed, and is refused if one no longer fits. So with four periods in place of three, OT becomes P4, and with two, P3 becomes OT. A game keeps its own copy of the rules from its first change, when its draft begins. After that, `--rules` doesn't change them.
- A draft isn't a saved sheet. It keeps the entries as they're made, and holds no signatures. Its penalties count as entered in the order that it lists them, which for an earlier version's draft is the order on its sheet. A penalty that's deleted and typed again counts as entered last.
- Any change takes both signatures off, and so does quitting before the second. They come back if the change is undone or typed back, since the game is again the one that was signed. Only each coach's latest signature is kept, so undo doesn't bring back an older one.
- One coach can correct their name while both signatures stand, but after reopening both must sign.
- sheet.txt is written at each signature that leaves the sheet signed by both, whatever became of the old file. After a change or reopening, a saved sheet.txt stays as it is until both have signed. Once it's due to be written, it isn't called saved until a write succeeds or the game is opened again.
- The Review page goes by sheet.txt as this window last read or wrote it. Quitting looks again, and says that the signed sheet or the draft is there only if it is. It doesn't put back a file that was moved.
- A sheet.txt that has lost either coach's line doesn't count as saved. One that an earlier version saved with a penalty that needs a server, or that names a server for a minor that's wiped out, stays, but counts as changed since it was saved. One whose details weren't wrapped still counts as saved, and the Review page shows it wrapped.
- `l` always writes the league's rules, so the last window to press it wins. The Rules page compares a game's rules with the league's as this window last read or wrote them.
- A signature and `l` can't be undone. The first `u` after either only says so, and the next undoes the last change to the game. Moving about, a refused entry and an edit that alters nothing don't count as something done in between.
- Undo goes back to when the program was started. Only one window can have a game open.
