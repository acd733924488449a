# Box Lacrosse Game Sheet
A scorer's form for the terminal. Enter the rosters, and then each goal and penalty with its period and clock time. It queues penalties, cancels matching ones, decides whether a goal frees a player, and labels each goal with the runners on the floor. A forgotten event can be entered at any time, and the game is worked out again.

    stet build
    tmp/main jan-7

```
│P1 1:30    Hawks  Minor #4            P1 1:30 → P2 19:45  goal                │
│P1 1:10    Hawks  Major #12           P1 1:10 → P2 16:10                      │
│P1 0:45    Hawks  Minor #22           P2 19:45 → P2 17:45  queued             │
│P2 19:45   Wolves GOAL #9 (#3)        0-1  5 on 3 power play                  │
```

| Page | Keys |
|-|-|
| `1` Rosters | `n` names the teams, `a` adds players, Enter edits one, `d` deletes one, and Tab changes team |
| `2` Game | `g` enters a goal, `p` a penalty, and `a` another penalty at the selected event's time. Enter edits, and `d` deletes |
| `3` Rules | Enter edits this game's rules, and `l` keeps them as the league's |
| `4` Review | The arrows scroll the sheet. The home coach signs with `h`, and the visiting coach with `v` |

On any page, `u` undoes a change and `q` quits. In a form, Enter goes to the next field, Ctrl-S finishes and Esc closes it. Type 12:34 as `1234` if you like, and overtime as `OT` or `OT2`. Enter a double minor as two minors. For a goalie or the bench, fill in "Served by".

A minor or major that costs a runner is marked "needs a server" if its player is ejected before the release, or if it's a bench penalty whose player still owes an earlier one. Nobody can sign until you edit it and fill in "Served by". That teammate counts as serving from the call, even where the ejection came later. So they can't be credited with a goal or an assist between the call and the ejection, though they may have been on the floor.

Each game has a folder, here jan-7. Entries are kept in its draft.json as you go, so the same command carries on with the game. Once both coaches have signed, the sheet is saved there as sheet.txt, ready to print. The league's rules are in league-rules.json in the working folder, or in an existing file that you name with `--rules FILE`.

## What's proved
These hold for any rules and any events.

**Penalties**
- Any penalty that no goal ends lasts exactly the length for its kind, and no second is lost or gained between periods.
- A penalty waits only while it has to. In each second of its wait, either it costs a runner and its team is at the fewest, or it's behind another penalty of the same player's. Nobody serves two at once.
- A misconduct or a cancelled penalty never begins while its player or its offender owes a penalty that costs a runner.
- Where the rules cancel matching penalties, as many minors and majors cancel at a stoppage as can be paired off, and as many on one team as on the other. Nothing else is cancelled.
- The queue never gets stuck, so the panic for that in `next_stop` can't be reached, and the replay never loops forever.

**Goals and runners**
- The runners for a goal, and the "Then 4 runners" on the screen, are those that the sheet's starts and releases leave on the floor. They're within the league's limits in every second. As the clock runs, a team is short exactly while it owes an uncancelled minor or major, even a queued one.
- A power-play goal counts against one running penalty of the other team, if it has any that goals can end: a minor before a major, and then the one that began first. No other goal counts against any.
- A penalty ends early exactly when as many goals have counted against it as the rules ask, and at the last of them. So one goal ends at most one penalty.

**The sheet**
- A game is accepted exactly when its entries are possible, nobody is credited from the box, and each penalty has a player who may serve it. No entry is lost or altered, and the list of events that's shown has each of them once.
- So no sheet credits a goal or an assist to a player between the call and the release of a penalty that they serve, or after their game misconduct. This and who may serve are checked on every change, and on every draft that's read. What's proved is that the checks are right, and that no sheet skips them.
- The same events give the same sheet in any order of entry, so long as a team's penalties of one kind at one stoppage keep theirs. Release times are always those of the entries as they now stand.
- A team's score is the number of goals that were entered for it. The running score goes up by one with each and ends there, and the score by period and the players' goals add up to it.
- Each player's goals, assists and penalty time are those of the entries, and the assists add up to the team's.
- The time carried into a period is given for just the penalties that are still owed. With the seconds already served, it makes up the penalty's length, and it's what the player goes on to serve unless a goal frees them.

**Signatures**
- A sheet counts as signed exactly when each coach's latest signature is for the very game that it holds.
- A penalty needs a server exactly when the two rules in NOTES.md say so. A signature is refused exactly when some penalty needs one, so no such sheet is signed or saved.
- On a signed sheet, no penalty that costs a runner is left to an ejected player in any second of the periods played, and nobody owes two such bench penalties at once.
- The code that writes sheet.txt is only ever given the current sheet, signed by both, and writes just that sheet's text.

The proofs stop at the figures. They don't cover reading what's typed, or putting a figure into words and in the right place on the screen or the page. They're also about calls that return: indexes and arithmetic that the compiler can't show to be safe are checked at run time, as are a few lookups outside the replay, such as of a player's name.

## What's only tested
- Which of a team's penalties cancel when it has more, and which of several queued ones begins first. These, and the rest of the replay, are compared with a separate second-by-second timekeeper on 1,500 random games.
- The text of the saved sheet and the screens. On random games, the boxes, the starts and releases, the "needs a server" marks, the penalty that's named when a signature is refused, the goals' labels, the scores, the time carried over and the players' totals are compared as they're shown with the timekeeper's or with a tally. The rest has examples.
- The forms, a change of number, undo, that undoing a change brings the signatures back, and that a signed sheet does get saved.
- The files, including which file each thing is written to, with a full disk, power cuts and writes that fail after the file was replaced.

Random games are also entered an event at a time, out of order and with impossible events among them. The timekeeper says which have to be refused.

## The code
| In src/ | What it has |
|-|-|
| rules, clock, game | The league's rules, scoreboard times, and what the scorer enters |
| penalty_box | The replay that finds release times and runners |
| sheet, totals, review | A checked game, the figures that are added up from it, and the coaches' signatures |
| fair_play, valid_game, proofs/ | The terms that the claims of penalty_box and sheet are written in, and the lemmas |
| wording, report | The words on the screen and in sheet.txt |
| app, form, and each `_form` or `_forms` | The interface's state, and reading what's typed |
| view, and each `_view` | The screens and their keys |
| storage, main | The files, and running it all |
