// Why matching each penalty by its place in the list cancels them in pairs.
part of penalty_box

spec fn is_like(rules: Rules, other: Penalty, penalty: Penalty, side: Side) -> Bool {
  other.side == side
    and other.kind == penalty.kind
    and other.at.second(rules) == penalty.at.second(rules)
}

spec fn number_like(rules: Rules, penalties: [Penalty], penalty: Penalty, side: Side) -> Int {
  penalties.count(other => is_like(rules, other, penalty, side))
}

// What `has_match` returns.
spec fn is_matched(rules: Rules, penalties: [Penalty], index: Int) -> Bool {
  opaque
  penalty = penalties.get(index) else return false
  rules.matching_penalties_cancel
    and penalty.kind is :minor | :major
    and number_like(rules, penalties[..index], penalty, penalty.side)
      < number_like(rules, penalties, penalty, penalty.side.other())
}

spec fn are_matched(rules: Rules, penalties: [Penalty], terms: [Term]) -> Bool {
  terms.size == penalties.size and every i, term in terms {
    term.penalty == penalties[i]
      and term.called == penalties[i].at.second(rules)
      and term.is_cancelled == is_matched(rules, penalties, i)
  }
}

proof fn matches_cancel(rules: Rules, penalties: [Penalty], terms: [Term]) {
  require are_matched(rules, penalties, terms)

  claim every term in terms { cancels_in_pairs(rules, terms, term) } by {
    first_are_cancelled(rules, penalties, terms, term, :home, terms.size)
    first_are_cancelled(rules, penalties, terms, term, :visitors, terms.size)
  }

  claim every term in terms {
    if term.is_cancelled { has_cancelled_match(terms, term) }
  }
}

// Among the first `done`, a team's penalties are cancelled until the other team's run out.
proof fn first_are_cancelled(
  rules: Rules,
  penalties: [Penalty],
  terms: [Term],
  term: Term,
  side: Side,
  done: Int,
) {
  require are_matched(rules, penalties, terms), 0 <= done <= terms.size
  require term.called == term.penalty.at.second(rules)
  decreases done

  claim given_like(terms[..done], term, side)
    == number_like(rules, penalties[..done], term.penalty, side)
  claim cancelled_like(terms[..done], term, side)
    == if rules.matching_penalties_cancel and term.penalty.kind is :minor | :major {
      min(
        number_like(rules, penalties[..done], term.penalty, side),
        number_like(rules, penalties, term.penalty, side.other()),
      )
    } else {
      0
    }

  if done > 0 {
    first_are_cancelled(rules, penalties, terms, term, side, done - 1)
    last = penalties[done - 1]
    if is_like(rules, last, term.penalty, side) {
      prove number_like(rules, penalties[..done - 1], last, side)
        == number_like(rules, penalties[..done - 1], term.penalty, side)
      prove number_like(rules, penalties, last, side.other())
        == number_like(rules, penalties, term.penalty, side.other())
    }
  }
}
