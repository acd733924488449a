import ./game { Goal, Penalty }
import ./tests/helpers/samples { game_with, goal, goes_in, penalty, pull, started_game }

test "the report of a game that went to overtime" {
  var game = game_with(
    [
      Goal { ..goal("2 19:30", :visitors, 1), assists: [2] },
      goal("3 5:00", :home, 2),
      goal("4 9:00", :home, 2),
    ],
    [
      Penalty { ..penalty("1 0:47", :home, 1), offence: "Slashing" },
      Penalty { ..penalty("3 1:10", :visitors, 1, :major), served_by: 2 },
      penalty("3 1:10", :visitors, 1, :game_misconduct),
    ],
  )

  game.occasion = "January 7, Iroquois Arena"
  game.home.players.truncate(2)
  game.visitors.players.truncate(2)
  expect report(Sheet(game)) == """
    BOX LACROSSE GAME SHEET
    January 7, Iroquois Arena

    Hawks 2, Wolves 1
            P1  P2  P3  OT  Total
    Hawks   0   0   1   1   2
    Wolves  0   1   0   0   1

    GOALS, with the score and the runners on the floor
    P2 19:30  Wolves  GOAL #1 (#2)  0-1  5 on 4 power play
        #1 Ava from #2 Ben. Ends the minor served by #1 Ava.
    P3 5:00   Hawks   GOAL #2       1-1  5 on 5 even
        #2 Ben, unassisted.
    OT 9:00   Hawks   GOAL #2       2-1  5 on 4 power play
        #2 Ben, unassisted. Counts toward ending the major served by #2 Ben.

    PENALTIES, with the start and the release
    P1 0:47  Hawks   Minor #1            P1 0:47 → P2 19:30
        #1 Ava, Slashing. Ended by the goal at P2 19:30.
    P3 1:10  Wolves  Major #1            P3 1:10 → OT 6:10
        #1 Ava, served by #2 Ben.
    P3 1:10  Wolves  Game misconduct #1  ejected
        #1 Ava.

    TIME CARRIED OVER
    Into P2  Hawks   #1 Ava  Minor  1:13
    Into OT  Wolves  #2 Ben  Major  3:50

    Hawks (home)
    #  Name  Goals  Assists  Penalties
    1  Ava       0        0       2:00
    2  Ben       2        0       0:00

    Wolves (visitors)
    #  Name  Goals  Assists    Penalties
    1  Ava       1        0  5:00 + game
    2  Ben       0        1         0:00

    RULES
    Periods             3 of 20:00
    Overtime            10:00
    Clock               Counts down
    Runners             5, and never fewer than 3
    Minor               2:00, ended by 1 power-play goal
    Major               5:00, ended by 2 power-play goals
    Misconduct          10:00, served in full
    Matching penalties  Cancel

    """
}

expect report(Sheet(Game {})).count("\nNone\n") == 3

test "an overtime that has no event isn't among the periods, though a release may be in it" {
  text = report(Sheet(game_with([], [penalty("3 0:30", :home, 1)])))
  expect text.contains("P3 0:30 → OT 8:30") and text.contains("P3  Total")
  expect text.contains("TIME CARRIED OVER\nNone")
}

test "the GOALIES section lists the changes, and then each team's rows" {
  changes = [goes_in("2 20:00", :home, 1), goes_in("3 20:00", :home, 30), pull("3 1:30", :home)]
  text =
    report(Sheet(started_game(changes, [goal("2 5:00", :visitors), goal("3 1:00", :visitors)])))
  expect text.cut_text("TIME CARRIED OVER\nNone\n\n").1?.cut_text("\nHawks (home)").0 == """
    GOALIES
    P1 20:00  Hawks   Goalie #30 in
        #30 Jo goes in.
    P1 20:00  Wolves  Goalie #30 in
        #30 Jo goes in.
    P2 20:00  Hawks   Goalie #1 in
        #1 Jo goes in.
    P3 20:00  Hawks   Goalie #30 in
        #30 Jo goes in.
    P3 1:30   Hawks   Goalie pulled
        The net is left open, for an extra runner.

    Hawks      Time in net  Goals against
    #30 Jo           39:30              0
    #1 Jo            20:00              1
    Empty net         0:30              1

    Wolves  Time in net  Goals against
    #30 Jo        60:00              0

    """
}
