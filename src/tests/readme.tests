// The short game in README.md, key for key.
import server/scenarios { read_file }
import /src/main { on_machine }
import ./helpers/keys { both_sign, done, escape }
import ./helpers/machine { open, press, quit, screen }

test "the README's game runs as shown, from an empty folder to the signed sheet" with scenarios {
  on_machine(() => {
    program = open("jan-7")
    press(program, "nHawks\rWolves{done}", "Hawks 0, Wolves 0")
    press(program, "a4\rDean\r{escape}", "4  Dean")
    press(program, "\ta9\rIke\r3\rCody\r{escape}", "3  Cody")
    press(program, "2p1\r130\rh\r4{done}", "Minor #4")
    press(program, "g2\r1945\rv\r9\r3{done}", "Hawks 0, Wolves 1")
    expect screen(program).lines()[4..6] == [
      "│P1 1:30    Hawks  Minor #4            P1 1:30 → P2 19:45  goal                │",
      "│P2 19:45   Wolves GOAL #9 (#3)        0-1  5 on 4 power play                  │",
    ]

    press(program, both_sign, "saved as sheet.txt")
    quit(program)
    expect program.terminal_output().contains("The signed sheet is in jan-7/sheet.txt.")
    expect read_file("jan-7/sheet.txt") is some(saved)
      and saved.ends_with("A. Hill, for Hawks\nB. Jacobs, for Wolves\n")
  })
}
