// The terms that `replay`'s claims are written in. They read only what it returns.
part of penalty_box

spec fn is_timed_right(rules: Rules, term: Term) -> Bool {
  full_time = term.start + rules.length_of(term.penalty.kind)
  term.penalty.at.second(rules) == term.called
    and term.called <= term.start
    and if term.ended_by is none {
      term.end == full_time
    } else {
      term.start <= term.end < full_time
    }
}

spec fn is_ended_fairly(term: Term, index: Int, situations: [Situation]) -> Bool {
  by = term.ended_by else return true
  floor = situations.get(by) else return false
  floor.counted_against is some(counted)
    and counted == index
    and term.end == floor.second
    and term.penalty.side != floor.goal.side
    and term.penalty.kind is :minor | :major
    and not term.is_cancelled
    and floor.attackers > floor.defenders
    and not floor.goal.is_penalty_shot
}

spec fn has_legal_strength(rules: Rules, floor: Situation) -> Bool {
  rules.fewest_runners <= floor.attackers <= rules.runners
    and rules.fewest_runners <= floor.defenders <= rules.runners
}

// Whether two penalties are of one kind, and were called at one stoppage.
spec fn are_alike(a: Term, b: Term) -> Bool {
  a.penalty.kind == b.penalty.kind and a.called == b.called
}

spec fn given_like(terms: [Term], term: Term, side: Side) -> Int {
  terms.count(other => other.penalty.side == side and are_alike(other, term))
}

spec fn cancelled_like(terms: [Term], term: Term, side: Side) -> Int {
  terms.count(other => other.penalty.side == side and are_alike(other, term) and other.is_cancelled)
}

// Of the penalties like this one, both teams have as many cancelled as can be paired off.
spec fn cancels_in_pairs(rules: Rules, terms: [Term], term: Term) -> Bool {
  opaque
  can_cancel = rules.matching_penalties_cancel and term.penalty.kind is :minor | :major
  pairs = min(given_like(terms, term, :home), given_like(terms, term, :visitors))
  cancelled = if can_cancel { pairs } else { 0 }
  cancelled_like(terms, term, :home) == cancelled
    and cancelled_like(terms, term, :visitors) == cancelled
}

spec fn has_cancelled_match(terms: [Term], term: Term) -> Bool {
  opaque
  any other in terms {
    other.penalty.side != term.penalty.side and are_alike(other, term) and other.is_cancelled
  }
}
