// Why the queue can't get stuck, and so the replay comes to an end.
part of penalty_box

spec fn has_next_stop(terms: [Term], now: Int) -> Bool {
  any term in terms { term.status is :running or term.called > now }
}

spec fn is_stop(term: Term, now: Int, stop: Int) -> Bool {
  (term.status is :running and term.end == stop) or (term.called > now and term.called == stop)
}

// A term stops the clock when it's called, and when it runs out.
spec fn stops_of(term: Term, now: Int) -> Int {
  Int(term.called > now) + Int(term.status is not :over)
}

spec fn stops_left(terms: [Term], now: Int) -> Int {
  claim result >= 0

  terms.sum(term => stops_of(term, now))
}

spec fn have_same_left(a: [Term], b: [Term]) -> Bool {
  a.size == b.size and every i, term in a {
    term.called == b[i].called and (term.status is :over) == (b[i].status is :over)
  }
}

proof fn stop_is_passed(was: [Term], terms: [Term], now: Int, stop: Int) {
  require was.size == terms.size
  require every i, term in terms { stops_of(term, stop) <= stops_of(was[i], now) }
  require any i, term in terms { stops_of(term, stop) < stops_of(was[i], now) }

  claim stops_left(terms, stop) < stops_left(was, now)
}

// If nothing were running or still to be called, the first in the queue could begin.
proof fn queue_moves(box: PenaltyBox) {
  require is_settled(box, box.now)

  claim has_next_stop(box.terms, box.now) or every term in box.terms { term.status is :over }

  if has_next_stop(box.terms, box.now) { return }
  prove runners_off(box.terms, :home) == 0 and runners_off(box.terms, :visitors) == 0
  if box.terms.find_where(term => term.status is :waiting and term.shortens_team()) is some(first) {
    prove not cannot_start(box, first, box.now)
  } else if box.terms.find_where(term => term.status is :waiting) is some(first) {
    prove not cannot_start(box, first, box.now)
  }
}
