// The coaches' signatures, and the signed sheet that's all that can be saved.
import ./game { Game, Line, Side }
import ./penalty_box { Term, costs_runner, during, have_same_server, is_owed_at }
import ./report { report }
import ./sheet { Sheet, final_second }

// A signature holds the game that its coach saw, so it's no good for any other.
type Signature { coach: Line, game: Game }

pub type Review { home: Signature? = none, visitors: Signature? = none }

pub fn Review.new() -> Review {
  claim every side: Side {
    every sheet: Sheet { result.signer(side, sheet) is none }
  }

  Review {}
}

pub fn Review.sign(edit self, side: Side, take coach: Line, sheet: Sheet) {
  claim @signer(side, sheet) == some(coach)
  claim every other: Sheet {
    if other.game != sheet.game { @signer(side, other) is none }
  }

  claim every other: Sheet {
    @signer(side.other(), other) == (old self).signer(side.other(), other)
  }

  signature = Signature { coach, game: sheet.game }
  if side is :home { @home = signature } else { @visitors = signature }
}

// The coach who has signed this sheet, as it stands, for that team.
pub fn Review.signer(self, side: Side, sheet: Sheet) -> Line? {
  signature = try if side is :home { @home } else { @visitors }
  if signature.game == sheet.game { signature.coach } else { none }
}

pub type SignedSheet { pub readonly sheet: Sheet, home: Signature, visitors: Signature }
  // Both coaches signed exactly this game.
  claim @home.game == @sheet.game and @visitors.game == @sheet.game

  // **Somebody really sat.** While the game is on, no runner's penalty is left to an ejected
  // player.
  claim every second in 0..final_second(@sheet.game) {
    every term in @sheet.timeline.terms {
      every other in @sheet.timeline.terms { not is_owed_from_dressing_room(term, other, second) }
    }
  }

spec fn is_owed_from_dressing_room(term: Term, other: Term, second: Int) -> Bool {
  costs_runner(term)
    and is_owed_at(term, during(second))
    and have_same_server(term, other)
    and other.penalty.kind is :game_misconduct
    and other.called <= second
}

pub fn Review.signed(self, sheet: Sheet) -> SignedSheet? {
  claim (result is not none)
    == (@signer(:home, sheet) is not none and @signer(:visitors, sheet) is not none)
  claim if result is some(signed) { signed.sheet == sheet }

  home = try @home
  visitors = try @visitors
  if home.game != sheet.game or visitors.game != sheet.game { return none }
  SignedSheet { sheet, home, visitors }
}

const signatures_heading = "\nREVIEWED AND SIGNED\n"

pub fn SignedSheet.text(self) -> Text {
  game = @sheet.game
  var text = report(@sheet) + signatures_heading
  text.add("{@home.coach}, for {game.home.name}\n")
  text.add("{@visitors.coach}, for {game.visitors.name}\n")
  text
}

// Whether this text, from a file, is a signed copy of the sheet as it stands.
pub fn is_signed_copy(text: Str, sheet: Sheet) -> Bool {
  text.starts_with(report(sheet) + signatures_heading)
}
