BOX LACROSSE GAME SHEET

Hawks 0, Wolves 1
        P1  P2  P3  Total
Hawks   0   0   0   0
Wolves  1   0   0   1

GOALS, with the score and the runners on the floor
P1 14:00  Wolves  GOAL #9 (#3, #5)  0-1  5 on 4 power play
    #9 Tehoronhiathe Thompson-Hill from #3 Tehoronhiathe Thompson-Hill and #5 Tehoronhiathe Thompson-Hill. Ends the minor served by #4 Tehoronhiathe Thompson-Hill.

PENALTIES, with the start and the release
P1 15:00  Hawks  Minor #4  P1 15:00 → P1 14:00
    #4 Tehoronhiathe Thompson-Hill. Ended by the goal at P1 14:00.

TIME CARRIED OVER
None

Hawks (home)
 #  Name                         Goals  Assists  Penalties
 1  Tehoronhiathe Thompson-Hill      0        0       0:00
 2  Tehoronhiathe Thompson-Hill      0        0       0:00
 3  Tehoronhiathe Thompson-Hill      0        0       0:00
 4  Tehoronhiathe Thompson-Hill      0        0       2:00
 5  Tehoronhiathe Thompson-Hill      0        0       0:00
 6  Tehoronhiathe Thompson-Hill      0        0       0:00
 7  Tehoronhiathe Thompson-Hill      0        0       0:00
 8  Tehoronhiathe Thompson-Hill      0        0       0:00
 9  Tehoronhiathe Thompson-Hill      0        0       0:00
10  Tehoronhiathe Thompson-Hill      0        0       0:00
11  Tehoronhiathe Thompson-Hill      0        0       0:00
12  Tehoronhiathe Thompson-Hill      0        0       0:00
13  Tehoronhiathe Thompson-Hill      0        0       0:00
14  Tehoronhiathe Thompson-Hill      0        0       0:00
15  Tehoronhiathe Thompson-Hill      0        0       0:00
16  Tehoronhiathe Thompson-Hill      0        0       0:00
17  Tehoronhiathe Thompson-Hill      0        0       0:00
18  Tehoronhiathe Thompson-Hill      0        0       0:00
19  Tehoronhiathe Thompson-Hill      0        0       0:00
20  Tehoronhiathe Thompson-Hill      0        0       0:00
30  Tehoronhiathe Thompson-Hill      0        0       0:00
31  Tehoronhiathe Thompson-Hill      0        0       0:00

Wolves (visitors)
 #  Name                         Goals  Assists  Penalties
 1  Tehoronhiathe Thompson-Hill      0        0       0:00
 2  Tehoronhiathe Thompson-Hill      0        0       0:00
 3  Tehoronhiathe Thompson-Hill      0        1       0:00
 4  Tehoronhiathe Thompson-Hill      0        0       0:00
 5  Tehoronhiathe Thompson-Hill      0        1       0:00
 6  Tehoronhiathe Thompson-Hill      0        0       0:00
 7  Tehoronhiathe Thompson-Hill      0        0       0:00
 8  Tehoronhiathe Thompson-Hill      0        0       0:00
 9  Tehoronhiathe Thompson-Hill      1        0       0:00
10  Tehoronhiathe Thompson-Hill      0        0       0:00
11  Tehoronhiathe Thompson-Hill      0        0       0:00
12  Tehoronhiathe Thompson-Hill      0        0       0:00
13  Tehoronhiathe Thompson-Hill      0        0       0:00
14  Tehoronhiathe Thompson-Hill      0        0       0:00
15  Tehoronhiathe Thompson-Hill      0        0       0:00
16  Tehoronhiathe Thompson-Hill      0        0       0:00
17  Tehoronhiathe Thompson-Hill      0        0       0:00
18  Tehoronhiathe Thompson-Hill      0        0       0:00
19  Tehoronhiathe Thompson-Hill      0        0       0:00
20  Tehoronhiathe Thompson-Hill      0        0       0:00
30  Tehoronhiathe Thompson-Hill      0        0       0:00
31  Tehoronhiathe Thompson-Hill      0        0       0:00

RULES
Periods             3 of 20:00
Overtime            10:00
Clock               Counts down
Runners             5, and never fewer than 3
Minor               2:00, ended by 1 power-play goal
Major               5:00, ended by 2 power-play goals
Misconduct          10:00, served in full
Matching penalties  Cancel

REVIEWED AND SIGNED
A. Hill, for Hawks
B. Jacobs, for Wolves
