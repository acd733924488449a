# Box Lacrosse Game Sheet
This program is for the volunteer who keeps score at a box lacrosse game. It runs in a terminal. You enter the rosters, and then each goal, penalty and goalie change with its period and clock time. The program works out when each penalty begins and ends, and how many runners were on the floor for each goal. Runners are the players other than the goalie. Once both coaches have signed, it saves a game sheet that's ready to print.

## Score a short game
Build the program, and start it in an empty folder. The last word names the game.

    stet build
    mkdir tmp/league
    cd tmp/league
    ../main jan-7

It opens at the Rosters page. Type each line's keys in turn, without the spaces between them. In a form, Enter goes to the next field, Ctrl-S finishes and Esc closes it.

| To do this | Type this |
|-|-|
| Name the teams, with the home team first. | `n` `Hawks` Enter `Wolves` Ctrl-S |
| Add #4 to the Hawks. | `a` `4` Enter `Dean` Enter Esc |
| Go to the Wolves, and add #9 and #3. | Tab `a` `9` Enter `Ike` Enter `3` Enter `Cody` Enter Esc |
| Go to the Game page. | `2` |
| Enter a penalty in period 1 at 1:30, to the home team's #4. It's a minor unless you choose another kind. | `p` `1` Enter `130` Enter `h` Enter `4` Ctrl-S |
| Enter a goal in period 2 at 19:45, by the visitors' #9 from #3. | `g` `2` Enter `1945` Enter `v` Enter `9` Enter `3` Ctrl-S |

The minor carried into the second period, and the power-play goal ended it. The page shows that:

```
│P1 1:30    Hawks  Minor #4            P1 1:30 → P2 19:45  goal                │
│P2 19:45   Wolves GOAL #9 (#3)        0-1  5 on 4 power play                  │
```

| To finish the game | Type this |
|-|-|
| Go to the Review page, where the coaches read the sheet. | `4` |
| Have the home coach sign. | `h` `A. Hill` Enter |
| Have the visiting coach sign, which saves the sheet. | `v` `B. Jacobs` Enter |
| Quit. | `q` |

The program ends by printing "The signed sheet is in jan-7/sheet.txt."

## How a game is saved
Each game has its own folder, which here is jan-7. Your entries are kept in its draft.json as you go, so you can quit at any time, and the same command carries on with the game.

The draft isn't the signed sheet. That's sheet.txt, and it's written only when both coaches have signed the game as it stands. Any change takes both signatures off, and an earlier sheet.txt stays as it is until both have signed again. If you move the file, have both sign again for another copy.

## The pages and their keys
| Page | What you can do there |
|-|-|
| `1` Rosters | `n` names the teams, `a` adds players, Enter edits one, `d` deletes one, and Tab changes team. |
| `2` Game | `g` enters a goal, `k` a goalie change, `p` a penalty, and `a` a penalty at the selected event's time. The arrows select an event, Enter edits it, and `d` deletes it. |
| `3` Rules | Enter edits this game's rules, and `l` keeps them as the league's. |
| `4` Review | The arrows scroll the sheet. The home coach signs with `h`, and the visiting coach with `v`. |

On any page, `u` undoes a change and `q` quits. A signature or `l` can't be undone, and the first `u` after one only says so.

You can type 12:34 as `1234`, and overtime is `OT` or `OT2`. Enter a double minor as two minors. For a bench penalty, type `b` as the player. If a penalty is the bench's or a goalie's, fill in "Served by" with the player who sits.

A new game starts with the league's rules, and then keeps its own copy of them. The league's rules are in league-rules.json, in the folder where you start the program. To use another file that already exists, add `--rules FILE` to the command.

## Less common things
### Forgotten events and mistakes
You can enter a forgotten event at any time, and the game is worked out again. A change is refused if it would make another event impossible, as by leaving a goal's scorer in the box. The message names that event.

Matching penalties may be possible only together. So when a new minor or major is refused because of another event, Ctrl-O goes on to the other team's, and the two are checked and entered as one change. Where a cancelled penalty can be deleted only with its match, `d` offers to delete both.

No other changes are checked together. So if moving one of a pair to another time or kind is refused, delete both and enter them again. For any other events that are possible only together, or to delete a pair that the rules don't cancel, first delete the event that the refusal names, and type it again afterward.

### A penalty that's marked "needs a server"
A minor or major that costs a runner gets this mark if its player is ejected before the release, or if it's a bench penalty whose player still owes an earlier one. Nobody can sign until you edit it and fill in "Served by". That teammate counts as serving from the call, even where the ejection came later. So they can't be credited with a goal or an assist between the call and the ejection, though they may have been on the floor.

### Delayed penalties
If the referee delayed a penalty, give it the time of the whistle and type `y` for "Delayed". A goal by the other team at that very second wipes out a delayed minor. Nobody goes to the box, but it still adds to the offender's penalty time. If the goal is already entered, "Served by" can be left empty, even for the bench or a goalie.

A penalty shot wipes nothing out, and nor does any goal unless the rules end a minor with one. A goal ends only one penalty, so if it frees a player who was already off for a minor, the delayed one is served.

### Goalies
For a goalie change, type the number of the player who goes in, or `e` to pull the goalie. Put the starters in at the start of P1, since a team's goalie is "not recorded" until one goes in. A goalie can't serve a penalty, unless they're replaced at that stoppage.

A team with an empty net has one more runner. A pull ends by itself at the next goal or the end of the period, so enter a goalie's return only if it comes before those. A goal is tagged EA (extra attacker) if its own team's net was empty, and EN (empty net) if the other's was.

Only a game with a goalie change has a GOALIES section on its sheet, which gives each goalie's time in net and goals against. Every period that was played counts in full, even an overtime that a goal decided. So after a winner one minute into a 10:00 overtime, each team's times add up to 70:00, and not 61:00.

## Limits
- One coach can correct their name by signing again while both signatures stand. After the game is reopened, both must sign.
- A teammate who's named for two of a goalie's overlapping minors serves them in turn, with no mark. Name a different teammate for each if the team should be two runners short.
- A whistle doesn't end a pull, even after a delayed penalty. You have to enter the goalie's return.
- An ejected player is still listed as serving a cancelled major.
- A pull that's typed as OT 10:00 makes the overtime count as played. One that's typed as P3 0:00 doesn't.
- A damaged league-rules.json keeps even a game that's under way from opening.
- If a game's folder is renamed while it's open, it can overwrite the draft of a new game with the old name.

## What's proved
A rule is proved when the compiler has shown that it holds in every game, under any league's rules. A test tries only some games. The proofs are about the times and figures that the program works out. Reading what you type, and putting each figure in the right place on the screen or the page, are only tested. The proofs also don't rule out that the program stops with an error instead of giving an answer.

**Penalties**
- A penalty that no goal ends lasts exactly as long as the rules say, and no second is lost or gained between periods.
- A penalty waits only while it has to. Either it would take its team below the fewest runners, or the same player has another penalty to finish first. Nobody serves two at once.
- A misconduct or a cancelled penalty doesn't begin while its offender, or whoever serves it, owes a penalty that costs a runner.
- If the rules cancel matching penalties, the two teams' minors at one stoppage cancel one for one, and so do their majors. Nothing else is cancelled, not even a minor that's wiped out.
- No penalty waits forever.
- The time that's carried into a period is given for just the penalties that are still owed. It's the penalty's length less the time already served, and it's what the player goes on to serve unless a goal frees them.

**Goals and runners**
- The number of runners, for a goal or above a team's box, agrees with the starts and releases on the sheet, and stays within the league's limits. An empty net's extra runner is added to that.
- While the clock runs, a team is short exactly when it owes a minor or major that wasn't cancelled, even one that's waiting.
- A goal wipes out a delayed minor in just the cases under "Delayed penalties". If the team has several at that second, it wipes out the one that was entered first.
- Any other power-play goal counts against one of the short team's running penalties, if it has any that goals can end. A minor goes before a major, and then the one that began first. No other goal counts against a penalty.
- A penalty ends early exactly when as many goals have counted against it as the rules ask, and at the last of them. One goal ends at most one penalty.
- A minor that's wiped out is in no box, costs no runner and is never marked. It keeps nobody from being credited or from going in as goalie. Every other penalty names a player to serve it.
- A team's score is the number of goals that were entered for it. The running score goes up by one with each, and the periods' goals and the players' goals add up to the score.
- Each player's goals, assists and penalty time are those that were entered, and the assists add up to the team's.

**Goalies**
- A team's goalie is always the last player who went in, unless they've been ejected. Its net is empty from a pull until its next change, the next goal or the buzzer, and at no other time.
- A goal comes before any goalie change or ejection at the same second. A penalty shot has no extra attacker, and is never into an empty net.
- Every goal is charged to exactly one of the other team's rows under GOALIES, that of whoever was scored on. Each row has just its own time, and a team's rows add up to the time played.
- No goalie change alters any penalty's start or release.

**What's refused**

The program checks these on every change, and on every draft that it opens. What's proved is that the checks are right, that they're never skipped, and that no game is refused for another reason.
- Nobody is credited with a goal or an assist between the call and the release of a penalty that they serve, or after their ejection. Nobody is a team's goalie at those times either.
- A penalty isn't given to a player who is already off and can't serve it, and one that has to be served isn't left with nobody named.
- The entries have to be possible. For instance, each time has to be on the clock, each player has to be on the roster, and two goals can't share a second.

**Forgotten events**
- No entry is lost or altered, and the list of events has each of them once.
- The release times are always those of the entries as they now stand.
- Once they're all entered, the same events give the same sheet in any order of entry. The one exception is a team's penalties of one kind at one stoppage, whose order decides which is cancelled, wiped out or served first.
- The program remembers the order in which penalties were entered, and the entries in that order give the same sheet again. Writing them to draft.json and reading them back are only tested.

**Signatures**
- A sheet counts as signed exactly when each coach's latest signature is for the game as it stands.
- A penalty is marked "needs a server" in just the two cases above, which NOTES.md gives to the second. A signature is refused exactly when some penalty is marked.
- So on a signed sheet, an ejected player is never left serving a penalty that costs a runner while the game is on, and nobody owes two such bench penalties at once.
- Nothing is written as the signed sheet but the current one, signed by both coaches.

## What's only tested
Many of the tests play random games, and compare the program with a separate timekeeper that keeps a stopwatch for each penalty. The others are worked examples.
- The tests check which of a team's penalties cancel when it has more than the other, and which of several waiting penalties begins first.
- They read back the screens and the sheet, including the boxes, the releases, the marks, the goals' labels and tags, the scores and the totals. They also check that long details wrap.
- They check the forms, a player's change of number, and entering or deleting a matching pair.
- They check that an edit changes just the chosen penalty, which keeps its place in the order of entry, even after the game is reopened.
- They check that a delay which no goal wipes out changes only the penalty's detail.
- They check undo and its warning, and that undoing a change brings the signatures back.
- They check that each thing is written to the right file, and that a signed sheet does get saved and is recognized on quitting and on reopening. That includes a full disk, a power cut, a write that fails, and a sheet.txt that's moved, overwritten or cut short.
- They check that drafts and sheets from earlier versions still open as they did.

## For programmers
NOTES.md has the rules that must always hold, and the finer ones that this page leaves out. `stet test --scripts` runs the tests, and `stet prove` checks the proofs.

| In src/ | What it has |
|-|-|
| rules, clock, game | The league's rules, scoreboard times, and what the scorer enters |
| penalty_box | The replay that finds release times and runners |
| nets | Who is in each net, and who was scored on |
| sheet | A checked game. Its parts are events, edits, entry_order, marks and refusals |
| totals, review | The figures that are added up from a sheet, and the coaches' signatures |
| fair_play, net_rules, valid_game, proofs/ | The terms that the claims of penalty_box, nets and sheet are written in, and the lemmas |
| names, wording, report | The words on the screen and in sheet.txt |
| app | The interface's state. Its parts are entering and pairs |
| form, and each `_form` or `_forms` | The forms, and reading what's typed |
| view, and each `_view` | The screens and their keys |
| storage, main | The files, and running it all |
| tests/ | A file of tests for each subject, such as goalies or saving. Tests of the clock, the replay or the report alone are beside that module |
| tests/helpers/ | The keys, sample games and random games that the tests share, and the timekeeper |
| tests/old_games/ | Files that stand for what earlier versions saved, and that must never change |
