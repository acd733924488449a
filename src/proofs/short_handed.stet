// Why a team that owes a runner is short of one.
part of sheet

// The first that's owed could only be waiting for a misconduct or a cancelled penalty of the same
// player's. That would have begun by its call, and then a teammate has to serve it.
proof fn short_while_it_owes(rules: Rules, terms: [Term], side: Side, second: Int) {
  require is_fair_at(rules, terms, during(second)), serves_costly_first(terms)
  require every term in terms { is_final(term) and term.called <= term.start }
  require every term in terms {
    if term.penalty.kind is :game_misconduct or term.is_wiped_out { term.end == term.called }
  }

  require every term in terms {
    every other in terms { not has_wrong_server(term, other) }
  }

  claim runners_on(rules, terms, side, during(second)) >= rules.fewest_runners
  claim (runners_on(rules, terms, side, during(second)) < rules.runners)
    == owes_runner(terms, side, second)

  at = during(second)
  first = terms.find_where(
    term => term.penalty.side == side and costs_runner(term) and is_owed_at(term, at)
  ) else return
  if runners_on(rules, terms, side, at) < rules.runners { return }
  prove every ahead in 0..terms.size { not penalty_box.is_held_up_by(terms, first, ahead, at) }

  prove penalty_box.waits_only_if_it_must(rules, terms, first, at)
}
