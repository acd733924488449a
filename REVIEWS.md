# Reviews

## 2027-01-07, at 7668a74
All of this was seen in the built program, on an 80 by 24 terminal. The examples have the default rules, with Hawks at home to Wolves, each with #1 to #20 and #30.

### Bugs
**1. Correcting a penalty changes its place in the order of entry, so the wrong minor is wiped out or cancelled.** NOTES.md says that a goal "wipes out the one that was entered first", and that "those entered first cancel".

- **A corrected time.** Enter a delayed minor for Hawks #4 at P1 15:00, and then one for Hawks #5, mistyped as P1 16:00. Edit #5's to 15:00, and enter a goal by Wolves #9 at P1 15:00.
  - Right: #4's is wiped out and #5 sits until 13:00, as happens without the typo.
  - Seen: #5's is wiped out and #4 sits, with no warning. A goal by #4 at P1 14:30 is then refused.
- **A corrected kind.** At P1 15:00, enter minors for Hawks #4 and Wolves #3, and then a major for Hawks #5. Edit the major to a minor, and enter a goal by Wolves #9 at P1 14:30.
  - Right: #4's is cancelled, and the goal frees #5.
  - Seen: #5's is cancelled, and the goal frees #4. A goal by #5 at P1 14:00 is then refused.
- **A change that's typed back.** Enter the first example with no typo, and have both coaches sign. Edit #4's minor to 14:00, and then back to 15:00.
  - Right: the same sheet, with its signatures, since NOTES.md says that they come back "if the change is undone or typed back".
  - Seen: #5's is now wiped out and #4 sits. Review says "not signed" for both teams, and "This has changed since it was saved".

**2. A sheet.txt that has lost its signatures is still called signed.** This is minor, since the program's own saves are whole. It takes something like a copy that was cut short.

- Input: sign and save a game, and quit. Cut sheet.txt off after its line "REVIEWED AND SIGNED", and open the game again.
- Right: it doesn't count as signed, since it names neither coach (rule 7 in NOTES.md).
- Seen: Review says "Signed by both coaches, and saved as sheet.txt.", and quitting prints "The signed sheet is in …".

### For the owner to decide
- **A wiped-out minor can still ask for a server, and the signed sheet says that they served.** The ticket says that it "never needs a server". But a delayed bench minor is refused without one, even when the goal is already entered. The sheet then reads "Bench, served by #7 Player 7. Wiped out by the goal at P1 15:00." A goalie's delayed minor is refused in the same way if it's entered before its goal, and the teammate who's named stays in its detail.
- **A goal at the whistle doesn't always wipe out the minor.** This is the open question in NOTES.md. With Hawks #2 off from P3 16:00, a Wolves goal at P3 15:00 frees #2, and #4's delayed minor is served in full. The ticket has no such exception.
- **A pull for a delayed penalty goes on after the whistle.** Wolves pull their goalie at P1 15:10, the whistle comes at 15:00 with no goal, and the scorer forgets the return. A Hawks goal at P1 10:00 reads "5 on 6 even EN", and isn't charged to the goalie. README.md says to enter the return, but nothing on the screen asks for it.
- **A player can score during their own misconduct, if "Served by" names a teammate.** With Hawks #4's misconduct at P2 15:00 served by #5, a goal by #4 at P2 14:00 is accepted. NOTES.md allows this for any offender, and not just a goalie.
- **A teammate who takes over from an ejected player counts as serving from the call.** #4 has a major at P1 15:00 and is ejected at 14:00, and #7 is named. A goal that #7 really scored at 14:30 can't be entered.
- **An overtime that a goal decided counts in full.** After a winner at OT 9:00, each goalie has 70:00 and not 61:00.
- **A folder that's renamed while it's open can cost another game its draft.** Rename the folder, start a second window under the old name, enter a goal there and quit. The first window's next change replaces that draft, with no warning.

### Tried, with nothing found
- 300 random games of minors and majors, with delays, shared seconds, breaks and varied rules. The starts, releases, runners and labels in sheet.txt agreed with a separate second-by-second model, including 146 minors that were wiped out.
- Long names, names with combining marks, emoji in a team's name, quotes and braces, and pasting in a form and outside one.
- Deleting and undoing several times, undoing past a saved sheet, and changing the clock's direction in a game.
- A draft that's empty, cut short or doubled, misspelled rules, and a draft given as `--rules`. Each is refused with a reason.
- A second window, a folder or the league's rules reached through a link, Ctrl-C, and closing the terminal just after an entry. A draft.json that links out of its folder is refused.
- The largest game, test/whole_game.py, which took 9 s.
