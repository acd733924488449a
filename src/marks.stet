// The mark "needs a server". A game that has one is accepted, but nobody can sign for it.
part of sheet

// Whether this penalty names a server who can't have sat for it, so that a substitute has yet to be
// named. That doesn't make the game invalid, since a stoppage's penalties come in one at a time.
pub fn Sheet.blocks_signing(self, index: Size) -> Bool {
  require index < @timeline.terms.size

  claim result == needs_substitute(@game, @timeline.terms, index)

  @marks[index]
}

fn blocks_signing(game: Game, terms: [Term], index: Size) -> Bool {
  require index < terms.size
  proved require every term in terms { is_final(term) }

  claim result == needs_substitute(game, terms, index)

  term = terms[index]
  if not term.shortens_team() { return false }
  terms.any(other => loses_server(game, term, other))
    or terms[..index].any(earlier => shares_bench_server(term, earlier))
}

// Each bench penalty is a separate offence, and needs its own player.
fn shares_bench_server(term: Term, earlier: Term) -> Bool {
  term.penalty.offender is none
    and earlier.penalty.offender is none
    and earlier.shortens_team()
    and term.has_same_server(earlier)
    and earlier.called <= term.called < earlier.end
}

// Nobody sat for a player who's ejected at the last buzzer.
fn loses_server(game: Game, term: Term, other: Term) -> Bool {
  other.penalty.kind is :game_misconduct
    and term.has_same_server(other)
    and term.called <= other.called < term.end
    and other.called != clock.period_end(game.rules, game.last_period())
}

// Fails with a Refusal that names the first penalty that needs a server, if any does.
pub fn Sheet.check_ready_to_sign(self) {
  claim succeeds == is_ready_to_sign(self)

  for index, term in @timeline.terms {
    if @blocks_signing(index) {
      name = penalty_name(@game, term.penalty, :team_and_time)
      fail Refusal { message: "{capitalized(name)} needs a server before anyone can sign." }
    }
  }
}
