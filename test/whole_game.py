#!/usr/bin/env python3
"""Scores a very large game in the built program, $PROGRAM, on a pseudo-terminal."""
import fcntl
import json
import os
import pty
import struct
import subprocess
import termios
import threading
import time

# Full rosters, and 4,850 events over the most periods there can be. A real game has about fifty.
players = [{"number": number, "name": f"Player {number}"} for number in range(100)]
goals, penalties, changes = [], [], []
for period in range(3, 100):
    for index in range(15):
        side = ["home", "visitors"][index % 3 % 2]
        goals.append({"at": {"period": period, "reading": 590 - 39 * index}, "side": side, "scorer": 99})
        number = (len(goals) - 1) % 90
        penalties.append({
            "at": {"period": period, "reading": 595 - 39 * index},
            "side": ["home", "visitors"][index % 2],
            "offender": number,
            "served_by": number,
            "kind": "minor",
        })

        # Each of the Wolves' goals comes during a delayed minor.
        if side == "visitors":
            penalties.append({
                "at": goals[-1]["at"],
                "side": "home",
                "offender": 95,
                "served_by": 95,
                "kind": "minor",
                "is_delayed": True,
            })

        # The Hawks' goalies take turns, and are pulled ten seconds before each third goal.
        changes.append({
            "at": {"period": period, "reading": 600 - 39 * index},
            "side": "home",
            "goalie": [90, None, 91][index % 3],
        })

os.mkdir("game")
with open("game/draft.json", "w") as file:
    json.dump({
        "home": {"name": "Hawks", "players": players},
        "visitors": {"name": "Wolves", "players": players},
        "goals": goals,
        "penalties": penalties,
        "goalie_changes": changes,
    }, file)

keyboard, terminal = pty.openpty()
fcntl.ioctl(terminal, termios.TIOCSWINSZ, struct.pack("4H", 24, 80, 0, 0))
started = time.monotonic()
program = subprocess.Popen([os.environ["PROGRAM"], "game"], stdin=terminal, stdout=terminal)
os.close(terminal)
watchdog = threading.Timer(120, program.kill)
watchdog.daemon = True
watchdog.start()

screen = b""
while b"Rosters" not in screen:
    screen += os.read(keyboard, 4096)

# Insert a forgotten goal and the penalty that it ended, sign for both teams, and quit.
os.write(keyboard, b"g2\r1930\rv\r9\x13" b"p1\r47\rh\r4\x13" b"4hA. Hill\rvB. Jacobs\rq")
try:
    while os.read(keyboard, 4096):
        pass
except OSError:
    pass  # On Linux, this is how a read says that the program has closed the terminal.

assert program.wait() == 0
print(f"took {time.monotonic() - started:.1f} s")
with open("game/sheet.txt", encoding="utf-8") as file:
    sheet = " ".join(file.read().split())

home = sum(goal["side"] == "home" for goal in goals)
for expected in [
    f"Hawks {home}, Wolves {len(goals) - home + 1}",
    "P2 19:30 Wolves GOAL #9 0-1 5 on 4 power play",
    "P1 0:47 Hawks Minor #4 P1 0:47 → P2 19:30 #4 Player 4. Ended by the goal at P2 19:30.",
    "Into P2 Hawks #4 Player 4 Minor 1:13",
    f"Empty net {97 * 5 * 10 // 60}:{97 * 5 * 10 % 60} {97 * 5} Not recorded 50:00 1",
    "Wolves Time in net Goals against Not recorded 1020:00 " + str(home),
    "A. Hill, for Hawks B. Jacobs, for Wolves",
]:
    assert expected in sheet, expected

# Each of those goals ends just one penalty: a minor that was running, or else the delayed one.
wiped_out = sheet.count("Minor #95 wiped out")
print(f"{wiped_out} wiped out")
assert wiped_out == sheet.count("Wipes out the delayed minor to #95 Player 95.") > 0
assert wiped_out + sheet.count("#95 Player 95. Delayed.") == 97 * 5
