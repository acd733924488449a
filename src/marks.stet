// The mark "needs a server". A game that has one is accepted, but nobody can sign for it.
part of sheet

// Whether a teammate has yet to be named for this penalty. That doesn't make the game invalid,
// since a stoppage's penalties come in one at a time, but nobody can sign for it.
pub fn Sheet.needs_server(self, index: Size) -> Bool {
  require index < @timeline.terms.size

  claim result == lacks_server(@game, @timeline.terms, index)

  @server_marks[index]
}

fn needs_server(game: Game, terms: [Term], index: Size) -> Bool {
  require index < terms.size
  proved require every term in terms { is_final(term) }

  claim result == lacks_server(game, terms, index)

  term = terms[index]
  if not term.shortens_team() { return false }
  terms.any(other => loses_server(game, term, other))
    or terms[..index].any(earlier => shares_bench_server(term, earlier))
}

// Each bench penalty is a separate offence, and needs its own player.
fn shares_bench_server(term: Term, earlier: Term) -> Bool {
  term.penalty.offender is none
    and earlier.penalty.offender is none
    and earlier.shortens_team()
    and term.has_same_server(earlier)
    and earlier.called <= term.called < earlier.end
}

// Nobody sat for a player who's ejected at the last buzzer.
fn loses_server(game: Game, term: Term, other: Term) -> Bool {
  other.penalty.kind is :game_misconduct
    and term.has_same_server(other)
    and term.called <= other.called < term.end
    and other.called != clock.period_end(game.rules, game.last_period())
}

// Fails with a Refusal that names the first penalty that needs a server, if any does.
pub fn Sheet.check_ready_to_sign(self) {
  claim succeeds == has_every_server(self)

  for index, term in @timeline.terms {
    if @needs_server(index) {
      penalty = term.penalty
      fail Refusal {
        message: "The {@game.team(penalty.side).name} {penalty.kind.title.lower_ascii()} at {penalty.at.text(@game.rules)} needs a server before anyone can sign.",
      }
    }
  }
}
