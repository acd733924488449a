BOX LACROSSE GAME SHEET

Hawks 0, Wolves 1
        P1  P2  P3  Total
Hawks   0   0   0   0
Wolves  1   0   0   1

GOALS, with the score and the runners on the floor
P1 15:00  Wolves  GOAL #9  0-1  5 on 5 even
    #9 Ike, unassisted.

PENALTIES, with the start and the release
P1 15:00  Hawks  Minor #4  P1 15:00 → P1 13:00
    #4 Dean.

TIME CARRIED OVER
None

Hawks (home)
#  Name  Goals  Assists  Penalties
4  Dean      0        0       2:00

Wolves (visitors)
#  Name  Goals  Assists  Penalties
9  Ike       1        0       0:00

RULES
Periods             3 of 20:00
Overtime            10:00
Clock               Counts down
Runners             5, and never fewer than 3
Minor               2:00, ended by 1 power-play goal
Major               5:00, ended by 2 power-play goals
Misconduct          10:00, served in full
Matching penalties  Cancel

REVIEWED AND SIGNED
A. Hill, for Hawks
B. Jacobs, for Wolves
