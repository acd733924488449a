# Box Lacrosse Game Sheet
A scorer's form for the terminal. Enter the rosters, and then each goal, penalty and goalie change with its period and clock time. It queues penalties, cancels matching ones, decides whether a goal frees a player, labels each goal with the runners on the floor, and adds up each goalie's time and goals against. A forgotten event can be inserted later, and the game is worked out again.

    stet build
    tmp/main jan-7

```
│P1 1:30    Hawks  Minor #4            P1 1:30 → P2 19:45  goal                │
│P1 1:10    Hawks  Major #12           P1 1:10 → P2 16:10                      │
│P1 0:45    Hawks  Minor #22           P2 19:45 → P2 17:45  queued             │
│P2 19:45   Wolves GOAL #9 (#3)        0-1  5 on 3 power play                  │
```

| Page | Keys |
|-|-|
| `1` Rosters | `n` names the teams, `a` adds players, Enter edits one, `d` deletes one, and Tab changes team |
| `2` Game | `g` enters a goal, `k` a goalie change, `p` a penalty, and `a` a penalty at the selected event's time. Enter edits, and `d` deletes |
| `3` Rules | Enter edits this game's rules, and `l` keeps them as the league's |
| `4` Review | The arrows scroll the sheet. The home coach signs with `h`, and the visiting coach with `v` |

On any page, `u` undoes a change and `q` quits. A signature or `l` can't be undone, and the first `u` after one only says so. To correct a coach's name, sign again. In a form, Enter goes to the next field, Ctrl-S finishes and Esc closes it. Type 12:34 as `1234` if you like, and overtime as `OT` or `OT2`. Enter a double minor as two minors. For a goalie or the bench, fill in "Served by".

A change is refused if it would make another event impossible, as by leaving a goal's scorer in the box. Matching penalties may be possible only together. So when a new minor or major is refused for that reason, Ctrl-O goes on to the other team's, and the two are checked and entered as one change. Where a cancelled penalty can be deleted only with its match, `d` offers to delete both.

No other changes are checked together. So if moving one of a pair to another time or kind is refused, delete both and enter them again. For any other events that are possible only together, such as penalties at different times, or to delete a pair that the rules don't cancel, first delete the event that the refusal names, and type it again afterward.

A minor or major that costs a runner is marked "needs a server" if its player is ejected before the release, or if it's a bench penalty whose player still owes an earlier one. Nobody can sign until you edit it and fill in "Served by". That teammate counts as serving from the call, even where the ejection came later. So they can't be credited with a goal or an assist between the call and the ejection, though they may have been on the floor.

If the referee delayed a penalty, give it the time of the whistle and type `y` for "Delayed". A goal by the other team at that very second wipes out a delayed minor. Nobody goes to the box, but it still adds to the offender's penalty time. If the goal is already entered, "Served by" can be left empty, even for the bench or a goalie. A penalty shot wipes nothing out, and nor does any goal unless the rules end a minor with one. A goal ends only one penalty, so if it frees a player who was already off for a minor, the delayed one is served.

For a goalie change, type the number of the player who goes in, or `e` to pull the goalie. Put the starters in at the start of P1, since a team's goalie is "not recorded" until one goes in. A pull ends by itself at the next goal or the end of the period, so enter a goalie's return only if it comes before those. A team with an empty net has one more runner. A goal is tagged EA (extra attacker) if its own team's net was empty, and EN (empty net) if the other's was. A goalie can't serve a penalty, unless they're replaced at that stoppage.

A game with any goalie change has a GOALIES section on its sheet, with each goalie's time in net and goals against. Every period that was played counts in full, even an overtime that a goal decided. So after a winner one minute into a 10:00 overtime, both teams' times add up to 70:00, and not 61:00.

Each game has a folder, here jan-7. Entries are kept in its draft.json as you go, so the same command carries on with the game. Once both coaches have signed, the sheet is saved there as sheet.txt, ready to print. If you move it, have both sign again for another copy. The league's rules are in league-rules.json in the working folder, or in an existing file that you name with `--rules FILE`.

## What's proved
These hold for any rules and any events.

**Penalties**
- Any penalty that no goal ends lasts exactly the length for its kind, and no second is lost or gained between periods.
- A penalty waits only while it has to. In each second of its wait, either it costs a runner and its team is at the fewest, or it's behind another penalty of the same player's. Nobody serves two at once.
- A misconduct or a cancelled penalty never begins while its player or its offender owes a penalty that costs a runner.
- Where the rules cancel matching penalties, a minor cancels one of the other team's minors at that stoppage, and a major one of its majors, for as many pairs as there are. Nothing else is cancelled, and that includes a minor that's wiped out.
- The queue never gets stuck, and working out the penalties never loops forever.

**Goals and runners**
- The runners for a goal, and the "Then 4 runners" on the screen, are those that the sheet's starts and releases leave on the floor, before any extra runner for an empty net. They're within the league's limits in every second. As the clock runs, a team is short exactly while it owes an uncancelled minor or major, even a queued one.
- Where the rules end a minor with one goal, a goal wipes out the other team's delayed minor at that second, or the first that's listed if there are several. It doesn't if it's a penalty shot, or if it ends a running minor. No other penalty is ever wiped out.
- Any other power-play goal counts against one running penalty of the other team, if it has any that goals can end: a minor before a major, and then the one that began first. No goal but these counts against any penalty.
- A penalty ends early, or is wiped out, exactly when as many goals have counted against it as the rules ask, and at the last of them. So one goal ends at most one penalty.
- A minor that's wiped out is in no box and never costs a runner. It keeps nobody from being credited or from going in as goalie, and is never marked "needs a server". Every other penalty has a player to serve it.

**Goalies**
- In every second, a team's goalie is the last player who went in, unless they've been ejected. Its net is empty exactly from a pull until its next change, the next goal or the buzzer.
- A goal finds the nets as they were before the changes and ejections of its second. A penalty shot has no extra attacker, and is never into an empty net.
- Nobody is a team's goalie between the call and the release of a penalty that they serve, or after their ejection. This is checked on every change, and what's proved is that the check is enough, and that no sheet skips it.
- Every goal is charged to exactly one of the other team's rows, that of whoever was scored on. Each row has just its own seconds, and a team's rows add up to the time played.
- No goalie change alters any penalty's start or release.

**The sheet**
- A game is accepted exactly when its entries are possible, each penalty that isn't wiped out has a server, nobody is credited from the box, no goalie serves a penalty, nobody goes in from the box or after an ejection, and no penalty is given to a player who is already off and can't serve it. No entry is lost or altered, and the list of events that's shown has each of them once.
- So no sheet credits a goal or an assist to a player between the call and the release of a penalty that they serve, or after their game misconduct. This and who may serve are checked on every change, and on every draft that's read. What's proved is that the checks are right, and that no sheet skips them.
- Once they're all entered, the same events give the same sheet in any order of entry, so long as a team's penalties of one kind at one stoppage keep their order. That order decides which of them is cancelled, wiped out or served first. A sheet keeps its penalties' order of entry, and its entries in that order give the same sheet again. That an edit changes just the chosen penalty, and that draft.json keeps the order, are only tested.
- Release times are always those of the entries as they now stand.
- A team's score is the number of goals that were entered for it. The running score goes up by one with each and ends there, and the score by period and the players' goals add up to it.
- Each player's goals, assists and penalty time are those of the entries, and the assists add up to the team's.
- The time carried into a period is given for just the penalties that are still owed. With the seconds already served, it makes up the penalty's length, and it's what the player goes on to serve unless a goal frees them.

**Signatures**
- A sheet is ready to save exactly when each coach's latest signature is for the game as it stands.
- A penalty needs a server exactly when the two rules in NOTES.md say so. A signature is refused exactly when some penalty needs one, so no such sheet is signed or saved.
- On a signed sheet, no penalty that costs a runner is left to an ejected player in any second of the periods played, and nobody owes two such bench penalties at once.
- The code that writes sheet.txt is only ever given the current sheet, signed by both, and writes just that sheet's text. Recognizing that file, on quitting and when the game is opened again, is only tested.

The proofs stop at the figures. They don't cover reading what's typed, or putting a figure into words and in the right place on the screen or the page. They're also about calls that return: indexes and arithmetic that the compiler can't show to be safe are checked at run time, as are a few lookups outside the replay, such as of a player's name.

## What's only tested
- Which of a team's penalties cancel when it has more, and which of several queued ones begins first. These, and the rest of the replay, are compared with a separate second-by-second timekeeper on 1,500 random games.
- The text of the saved sheet and the screens. On random games, the boxes, the starts and releases, the words for delayed and wiped-out penalties, who is named as serving, the "needs a server" marks, the penalty that's named when a signature is refused, the goals' labels, tags and extra runners, the scores, the time carried over, the goalies' rows with their order, and the players' totals are compared as they're shown with the timekeeper's or with a tally. The rest has examples.
- That a game with no delayed penalty has the same sheet as it had before penalties could be delayed, and that a delay which no goal wipes out changes only the penalty's detail.
- The wrapping of long details, and that a sheet which was saved without it still counts as saved.
- That a corrected penalty keeps its place. Random runs of entries, edits, deletions, undo and reopening are compared with the same entries typed right.
- Entering and deleting a matching pair as one change, and which penalty is a cancelled one's match, on random games.
- The forms, a change of number, undo and its warning after a signature or `l`, that undoing a change brings the signatures back, and that a signed sheet does get saved.
- The files, including which file each thing is written to, with a full disk, power cuts, writes that fail after the file was replaced, and a sheet.txt that's moved, overwritten or cut short.

Random games are also entered an event at a time, out of order and with impossible events among them. The timekeeper says which have to be refused.

## The code
| In src/ | What it has |
|-|-|
| rules, clock, game | The league's rules, scoreboard times, and what the scorer enters |
| penalty_box | The replay that finds release times and runners |
| nets | Who is in each net, and who was scored on |
| sheet, totals, review | A checked game, the figures that are added up from it, and the coaches' signatures |
| fair_play, net_rules, valid_game, proofs/ | The terms that the claims of penalty_box, nets and sheet are written in, and the lemmas |
| wording, report | The words on the screen and in sheet.txt |
| app, form, and each `_form` or `_forms` | The interface's state, and reading what's typed |
| view, and each `_view` | The screens and their keys |
| storage, main | The files, and running it all |
