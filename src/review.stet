// The coaches' signatures, and the signed sheet that's all that can be saved.
import ./game { Line, Side }
import ./penalty_box { Term, costs_runner, during, have_same_server, is_owed_at }
import ./report { Report, report }
import ./sheet { Sheet, final_second, is_ready_to_sign }

// A signature holds the sheet that its coach saw, so it's no good for any other.
type Signature { coach: Line, sheet: Sheet }
  claim is_ready_to_sign(@sheet)

pub type Review { home: Signature? = none, visitors: Signature? = none }

pub fn Review.new() -> Review {
  claim every side: Side {
    every sheet: Sheet { result.signer(side, sheet) is none }
  }

  Review {}
}

pub fn Review.sign(edit self, side: Side, take coach: Line, sheet: Sheet) {
  // **No signature while a penalty needs a server.** No other sheet is refused.
  claim succeeds == is_ready_to_sign(sheet)
  claim if fails { self == old self }

  claim if succeeds { @signer(side, sheet) == some(coach) }
  claim every other: Sheet {
    if succeeds and other.game != sheet.game { @signer(side, other) is none }
  }

  claim every other: Sheet {
    @signer(side.other(), other) == (old self).signer(side.other(), other)
  }

  sheet.check_ready_to_sign()
  signature = Signature { coach, sheet }
  if side is :home { @home = signature } else { @visitors = signature }
}

// The team's signature, if it's for this sheet as it stands.
fn Review.signature_on(self, side: Side, sheet: Sheet) -> read Signature? {
  signature = try if side is :home { @home } else { @visitors }
  if signature.sheet.game == sheet.game { signature } else { none }
}

pub fn Review.signer(self, side: Side, sheet: Sheet) -> Line? { @signature_on(side, sheet)?.coach }

pub type SignedSheet { pub readonly sheet: Sheet, home: Signature, visitors: Signature }
  // Both coaches signed exactly this game.
  claim @home.sheet.game == @sheet.game and @visitors.sheet.game == @sheet.game
  claim is_ready_to_sign(@sheet)

  // **Somebody really sat.** While the game is on, no runner's penalty is left to an ejected
  // player.
  claim every second in 0..final_second(@sheet.game) {
    every term in @sheet.timeline.terms {
      every other in @sheet.timeline.terms { not is_owed_from_dressing_room(term, other, second) }
    }
  }

  // Nor is a team spared a runner because one player owes two of its bench penalties at once.
  claim every second: Int {
    every i, a in @sheet.timeline.terms {
      every j, b in @sheet.timeline.terms {
        if have_same_server(a, b)
            and is_owed_for_bench(a, second)
            and is_owed_for_bench(b, second) {
          i == j
        }
      }
    }
  }

spec fn is_owed_for_bench(term: Term, second: Int) -> Bool {
  term.penalty.offender is none and costs_runner(term) and is_owed_at(term, during(second))
}

spec fn is_owed_from_dressing_room(term: Term, other: Term, second: Int) -> Bool {
  costs_runner(term)
    and is_owed_at(term, during(second))
    and have_same_server(term, other)
    and other.penalty.kind is :game_misconduct
    and other.called <= second
}

pub fn Review.signed(self, sheet: Sheet) -> SignedSheet? {
  claim (result is not none)
    == (@signer(:home, sheet) is not none and @signer(:visitors, sheet) is not none)
  claim if result is some(signed) { signed.sheet == sheet }

  home = try @signature_on(:home, sheet)
  visitors = try @signature_on(:visitors, sheet)
  SignedSheet { sheet, home, visitors }
}

const signatures_heading = "\nREVIEWED AND SIGNED\n"

pub fn SignedSheet.text(self) -> Text {
  game = @sheet.game
  var text = report(@sheet) + signatures_heading
  text.add("{@home.coach}, for {game.home.name}\n")
  text.add("{@visitors.coach}, for {game.visitors.name}\n")
  text
}

// This text from a file, if it's a signed copy of the sheet as it stands. If it was saved before
// details were wrapped, they're wrapped in the result.
pub fn signed_copy(text: Str, sheet: Sheet) -> Text? {
  current = Report(sheet)
  unsigned = current.text() + signatures_heading
  coaches = try (text.strip_prefix(unsigned)
    else text.strip_prefix(current.unwrapped_text() + signatures_heading))
  for side in Side.all {
    line = try coaches.lines().get(Int(side))
    if not line.ends_with(", for {sheet.game.team(side).name}") { return none }
  }

  unsigned + coaches
}
