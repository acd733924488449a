# Reviews

## 2027-01-07, at 7668a74
All of this was seen in the built program, on an 80 by 24 terminal. The examples have the default rules, with Hawks at home to Wolves, each with #1 to #20 and #30.

### Bugs
**1. Correcting a penalty changes its place in the order of entry, so the wrong minor is wiped out or cancelled.** NOTES.md says that a goal "wipes out the one that was entered first", and that "those entered first cancel".

- **A corrected time.** Enter a delayed minor for Hawks #4 at P1 15:00, and then one for Hawks #5, mistyped as P1 16:00. Edit #5's to 15:00, and enter a goal by Wolves #9 at P1 15:00.
  - Right: #4's is wiped out and #5 sits until 13:00, as happens without the typo.
  - Seen: #5's is wiped out and #4 sits, with no warning. A goal by #4 at P1 14:30 is then refused.
- **A corrected kind.** At P1 15:00, enter minors for Hawks #4 and Wolves #3, and then a major for Hawks #5. Edit the major to a minor, and enter a goal by Wolves #9 at P1 14:30.
  - Right: #4's is cancelled, and the goal frees #5.
  - Seen: #5's is cancelled, and the goal frees #4. A goal by #5 at P1 14:00 is then refused.
- **A change that's typed back.** Enter the first example with no typo, and have both coaches sign. Edit #4's minor to 14:00, and then back to 15:00.
  - Right: the same sheet, with its signatures, since NOTES.md says that they come back "if the change is undone or typed back".
  - Seen: #5's is now wiped out and #4 sits. Review says "not signed" for both teams, and "This has changed since it was saved".

**2. A sheet.txt that has lost its signatures is still called signed.** This is minor, since the program's own saves are whole. It takes something like a copy that was cut short.

- Input: sign and save a game, and quit. Cut sheet.txt off after its line "REVIEWED AND SIGNED", and open the game again.
- Right: it doesn't count as signed, since it names neither coach (rule 7 in NOTES.md).
- Seen: Review says "Signed by both coaches, and saved as sheet.txt.", and quitting prints "The signed sheet is in …".

### For the owner to decide
- **A wiped-out minor can still ask for a server, and the signed sheet says that they served.** The ticket says that it "never needs a server". But a delayed bench minor is refused without one, even when the goal is already entered. The sheet then reads "Bench, served by #7 Player 7. Wiped out by the goal at P1 15:00." A goalie's delayed minor is refused in the same way if it's entered before its goal, and the teammate who's named stays in its detail.
- **A goal at the whistle doesn't always wipe out the minor.** This is the open question in NOTES.md. With Hawks #2 off from P3 16:00, a Wolves goal at P3 15:00 frees #2, and #4's delayed minor is served in full. The ticket has no such exception.
- **A pull for a delayed penalty goes on after the whistle.** Wolves pull their goalie at P1 15:10, the whistle comes at 15:00 with no goal, and the scorer forgets the return. A Hawks goal at P1 10:00 reads "5 on 6 even EN", and isn't charged to the goalie. README.md says to enter the return, but nothing on the screen asks for it.
- **A player can score during their own misconduct, if "Served by" names a teammate.** With Hawks #4's misconduct at P2 15:00 served by #5, a goal by #4 at P2 14:00 is accepted. NOTES.md allows this for any offender, and not just a goalie.
- **A teammate who takes over from an ejected player counts as serving from the call.** #4 has a major at P1 15:00 and is ejected at 14:00, and #7 is named. A goal that #7 really scored at 14:30 can't be entered.
- **An overtime that a goal decided counts in full.** After a winner at OT 9:00, each goalie has 70:00 and not 61:00.
- **A folder that's renamed while it's open can cost another game its draft.** Rename the folder, start a second window under the old name, enter a goal there and quit. The first window's next change replaces that draft, with no warning.

### Tried, with nothing found
- 300 random games of minors and majors, with delays, shared seconds, breaks and varied rules. The starts, releases, runners and labels in sheet.txt agreed with a separate second-by-second model, including 146 minors that were wiped out.
- Long names, names with combining marks, emoji in a team's name, quotes and braces, and pasting in a form and outside one.
- Deleting and undoing several times, undoing past a saved sheet, and changing the clock's direction in a game.
- A draft that's empty, cut short or doubled, misspelled rules, and a draft given as `--rules`. Each is refused with a reason.
- A second window, a folder or the league's rules reached through a link, Ctrl-C, and closing the terminal just after an entry. A draft.json that links out of its folder is refused.
- The largest game, test/whole_game.py, which took 9 s.

## 2027-01-07, second review, at 2dc227e
The code hasn't changed since the review above, so its findings stand and aren't repeated. All of this was seen in the built program, with the same teams and rules.

### Bugs
**1. Both coaches sign, and the sheet is called saved, but nothing is written.** This happens when sheet.txt has gone or been replaced while the game is open.

- Input: both coaches sign. Move sheet.txt out of the folder, as to print or send it. Both sign again with the same names, to get another copy. Quit.
- Right: sheet.txt is written again. README.md says "Once both coaches have signed, the sheet is saved", and NOTES.md says that once both sign again, "it isn't called saved until a write succeeds".
- Seen: Review says "Signed by both coaches, and saved as sheet.txt.", and quitting prints "The signed sheet is in g/sheet.txt." and exits with 0. The folder has only draft.json.
- It's the same if a saved game is reopened and the file is then deleted. The signatures are lost, and the next time both teams are "not signed". If other text was written over the file, that text stays and is called the signed sheet.

**2. A forgotten pair of matching penalties can't be inserted, in either order, though the game is valid with both.**

- Input: enter a minor for Hawks #4 at P1 15:30, a goal by Wolves #9 at P1 15:00, which frees #4, and a goal by Hawks #4 at P1 14:30. Then insert the forgotten minors for Hawks #5 and Wolves #3, both at P1 16:00.
- Right: the two cancel, and nothing else changes. That's the sheet if the five are entered on time. README.md says "A forgotten event can be entered at any time", and rule 6 in NOTES.md says that it gives the same sheet.
- Seen: whichever is entered first is refused, with "Hawks #4 can't be credited with the goal at P1 14:30 while serving the minor at P1 15:30." NOTES.md says that such a message "names the event to correct first", but both of those events are right. The scorer gets through by deleting the real goal and typing it again afterward, which nothing suggests.
- If such a pair was entered by mistake, neither half can be deleted, with the same message.

**3. Minor: one coach's signature replaces a saved sheet.**

- Input: A. Hill signs for Hawks and B. Jacobs for Wolves. Press `h`, and sign as Somebody Else.
- Right: NOTES.md says "A saved sheet.txt stays as it is until both coaches sign again."
- Seen: sheet.txt is rewritten at once, with "Somebody Else, for Hawks". If the owner wants that, as a way to correct a name, then the note is wrong, and so is what happens after reopening. There the same keys are accepted, the page goes on saying "Signed by both coaches, and saved", and the new name is dropped on quitting. Nothing says that the other coach has to sign too.

### For the owner to decide
- **`u` after a signature or `l` removes the last entry.** Enter a goal, have a coach mistype their name, and press `u` on the Review page. The goal goes, the message is just "Undid the last change.", and there's no redo.
- **`l` replaces the league's rules at one key, and that can't be undone.** In an older game with other rules, the Rules page invites it. `u` then says "Undid the last change.", but it has removed the last goal, and league-rules.json stays replaced.
- **One teammate can serve two of a goalie's minors that overlap, which spares the team a runner.** Hawks #30 is in net, and gets minors at P1 15:00 and 14:30. Name #7 for both, though #7 is in the box by the second. They run in turn, a Wolves goal at 14:00 reads "5 on 4" and not "5 on 3", and the sheet can be signed. Two bench minors like that are marked "needs a server".
- **An ejected player is shown as sitting out a cancelled major.** Hawks #4 and Wolves #3 each get a major and a game misconduct at P1 1:00. Both are listed in the box with "out P2 16:00", and the signed sheet carries 4:00 into P2 for each.
- **A tied game's sheet gives releases in an overtime that wasn't played.** A major and a misconduct for #4 at P3 1:00 read "P3 1:00 → OT 6:00" and "OT 6:00 → end +4:00". That "end" is the overtime's. If the game isn't tied, the same release reads "end +14:00".
- **A pull that's typed as OT 10:00 makes the overtime count as played.** NOTES.md says that a pull in the break doesn't, but also that a goalie change in an overtime does.
- **A damaged league-rules.json keeps a game that's under way from opening,** though that game has its own copy of the rules.

### Tried, with nothing found
- 900 random games with misconducts, ejections, stand-ins, overtimes and long names, given to three earlier versions (5b9c0ea, fe92d5a and 77bbacc) and then to this one. Every draft that opened then opens now. Of the 777 sheets that they saved, 770 still count as saved and come out the same, apart from wrapping. The other 7 now need a server, as NOTES.md allows.
- In the 221 of those sheets that have goalie changes, the times in net, the goals against and the EA and EN tags agreed with a separate second-by-second model.
- Odd periods, clock times and numbers, such as OT0, OT97, 1460, 1:2:3 and 30 digits.
- Resizing down to one cell and back, and the rules form in a short window.
- SIGKILL while a roster's form is open. The players who'd been entered were kept.
- A folder that's renamed while it's open, with no second window. The screen says that nothing is being written, and quitting prints the draft.
- One game's folder inside another's with both open, a file given as the folder, and no terminal.
