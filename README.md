# Box Lacrosse Game Sheet
A scorer's form for the terminal. Enter the rosters, and then each goal and penalty with its period and clock time. It queues penalties, cancels matching ones, decides whether a goal frees a player, and labels each goal with the runners on the floor. A forgotten event can be entered at any time, and the game is worked out again.

    stet build
    tmp/main jan-7

```
│P1 1:30  Hawks      Minor #4             P1 1:30 → P2 19:45  goal             │
│P1 1:10  Hawks      Major #12            P1 1:10 → P2 16:10                   │
│P1 0:45  Hawks      Minor #22            P2 19:45 → P2 17:45  queued          │
│P2 19:45 Wolves     GOAL #9 (#3)         0-1  5 on 3 power play               │
```

| Page | Keys |
|-|-|
| `1` Rosters | `n` names the teams, `a` adds players, Enter edits one, `d` deletes one, and Tab changes team |
| `2` Game | `g` enters a goal, `p` a penalty, and `a` another penalty at the selected event's time. Enter edits, and `d` deletes |
| `3` Rules | Enter edits this game's rules, and `l` keeps them as the league's |
| `4` Review | The arrows scroll the sheet. The home coach signs with `h`, and the visiting coach with `v` |

On any page, `u` undoes a change and `q` quits. In a form, Enter goes to the next field, Ctrl-S finishes and Esc closes it. Type 12:34 as `1234` if you like, and overtime as `OT` or `OT2`. Enter a double minor as two minors. For a goalie or the bench, fill in "Served by".

Each game has a folder, here jan-7. Entries are kept in its draft.json as you go, so the same command carries on with the game. Once both coaches have signed, the sheet is saved there as sheet.txt, ready to print. The league's rules are in league-rules.json in the working folder, or in an existing file that you name with `--rules FILE`.

## What's proved
For any rules and any events:
- No sheet credits a goal or an assist to a player between the call and the release of a penalty that they serve, or after their game misconduct. This is checked on every change, and on every draft that's read.
- One goal ends at most one penalty. That's an uncancelled minor or major of the other team, and the scoring team had more runners.
- Any penalty that no goal ends lasts exactly its length, and no second is lost or gained between periods.
- The runners for each goal are within the league's limits.
- A team's score is the number of goals that were entered for it, and release times are always those of the entries as they now stand.
- A sheet counts as signed exactly when both coaches have signed the very game that it holds.

## What's only tested
Which length applies to a penalty, which penalties cancel, when a queued one begins, the exact runners for a goal, and whether and which penalty a goal ends. These are compared with a separate second-by-second timekeeper on 1,500 random games. Also only tested are inserting a forgotten event, the forms, the screens, the text of the saved sheet, and the files, including with a full disk and power cuts.

## The code
| In src/ | What it has |
|-|-|
| rules, clock, game | The league's rules, scoreboard times, and what the scorer enters |
| penalty_box | The replay that finds release times and runners |
| sheet, review | A checked game, and the coaches' signatures |
| wording, report | The words on the screen and in sheet.txt |
| app, form, and each `_form` or `_forms` | The interface's state, and reading what's typed |
| view, and each `_view` | The screens and their keys |
| storage, main | The files, and running it all |
