// Why matching each penalty by its place in the list cancels them in pairs.
part of penalty_box

// What `has_match` returns.
spec fn is_matched(rules: Rules, terms: [Term], index: Int) -> Bool {
  opaque
  term = terms.get(index) else return false
  rules.matching_penalties_cancel
    and term.penalty.kind is :minor | :major
    and given_like(terms[..index], term, term.penalty.side)
      < given_like(terms, term, term.penalty.side.other())
}

spec fn are_matched(rules: Rules, terms: [Term]) -> Bool {
  opaque
  every i, term in terms { term.is_cancelled == is_matched(rules, terms, i) }
}

// A penalty's match depends only on which of its own stoppage's penalties are wiped out.
proof fn match_stands(rules: Rules, was: [Term], terms: [Term], index: Int) {
  require was.size == terms.size, 0 <= index < terms.size
  require every i, term in terms {
    term.penalty == was[i].penalty
      and term.called == was[i].called
      and (term.called != terms[index].called or term.is_wiped_out == was[i].is_wiped_out)
  }

  claim is_matched(rules, terms, index) == is_matched(rules, was, index)

  side = terms[index].penalty.side

  // Two counts decide it. The team has as many like it that are listed earlier,
  prove given_like(terms[..index], terms[index], side) == given_like(was[..index], was[index], side)

  // and the other team has as many in all.
  prove given_like(terms, terms[index], side.other()) == given_like(was, was[index], side.other())
}

proof fn matches_stand(rules: Rules, was: [Term], terms: [Term]) {
  require are_matched(rules, was), holds_same_matches(terms, was)

  claim are_matched(rules, terms)

  prove every i, term in terms { term.is_cancelled == is_matched(rules, terms, i) } by {
    match_stands(rules, was, terms, i)
  }
}

proof fn matches_cancel(rules: Rules, terms: [Term]) {
  require are_matched(rules, terms)

  claim every term in terms { cancels_in_pairs(rules, terms, term) } by {
    first_are_cancelled(rules, terms, term, :home, terms.size)
    first_are_cancelled(rules, terms, term, :visitors, terms.size)
  }

  claim every term in terms {
    if term.is_cancelled { has_cancelled_match(terms, term) }
  }
}

// Among the first `done`, a team's penalties are cancelled until the other team's run out.
proof fn first_are_cancelled(rules: Rules, terms: [Term], term: Term, side: Side, done: Int) {
  require are_matched(rules, terms), 0 <= done <= terms.size
  decreases done

  claim cancelled_like(terms[..done], term, side)
    == if rules.matching_penalties_cancel and term.penalty.kind is :minor | :major {
      min(given_like(terms[..done], term, side), given_like(terms, term, side.other()))
    } else {
      0
    }

  if done > 0 {
    first_are_cancelled(rules, terms, term, side, done - 1)
    last = terms[done - 1]
    if last.penalty.side == side and are_alike(last, term) {
      prove given_like(terms[..done - 1], last, side) == given_like(terms[..done - 1], term, side)
      prove given_like(terms, last, side.other()) == given_like(terms, term, side.other())
    }
  }
}
