// Why the starts and releases that the replay ends with are true to every instant that it passed.
//
// Each instant is fair while it's the present, when the terms' statuses describe it. After that a
// term only changes from `now` on, so the picture of an earlier instant stays as it was.
part of penalty_box

spec fn is_fair_until(rules: Rules, terms: [Term], situations: [Situation], now: Int) -> Bool {
  opaque
  (every second in 0..now { is_fair_at(rules, terms, during(second)) })
    and every i, floor in situations {
      floor.second <= now and is_fair_goal(rules, terms, i, floor)
    }
}

// Those that are running were called before this second, and those of them that cost no runner also
// began before it.
spec fn were_called_before(terms: [Term], second: Int) -> Bool {
  every term in terms {
    if term.status is :running {
      term.called < second and (costs_runner(term) or term.start < second)
    }
  }
}

spec fn is_behind_another(terms: [Term], index: Int, called_by: Int) -> Bool {
  term = terms.get(index) else return false
  any at, other in terms {
    at != index and other.called <= called_by and waits_for(term, other, at < index)
  }
}

spec fn cannot_start(box: PenaltyBox, index: Int, called_by: Int) -> Bool {
  term = box.terms.get(index) else return true
  is_full =
    box.rules.runners - runners_off(box.terms, term.penalty.side) <= box.rules.fewest_runners
  term.status is not :waiting
    or term.called > called_by
    or (if term.shortens_team() { is_full } else { called_by < box.now })
    or is_behind_another(box.terms, index, called_by)
}

spec fn is_settled(box: PenaltyBox, called_by: Int) -> Bool {
  every index in 0..box.terms.size { cannot_start(box, index, called_by) }
}

spec fn can_end_now(rules: Rules, term: Term, side: Side) -> Bool {
  keeps_runner_off(term, side) and goals_needed(rules, term) > 0
}

// Whether `first` is what a goal against this team counts toward, of the terms before `done`.
spec fn is_first_to_free(rules: Rules, terms: [Term], side: Side, first: Size?, done: Int) -> Bool {
  index = first
    else return every i, term in terms { i >= done or not can_end_now(rules, term, side) }
  chosen = terms.get(index) else return false
  index < done and can_end_now(rules, chosen, side) and every i, other in terms {
    if i < done and can_end_now(rules, other, side) { is_freed_first(chosen, index, other, i) }
  }
}

spec fn can_wipe_out_now(box: PenaltyBox, term: Term, goal: Goal) -> Bool {
  box.rules.goals_to_end_minor == 1
    and not goal.is_penalty_shot
    and term.penalty.is_delayed
    and term.penalty.kind is :minor
    and term.penalty.side != goal.side
    and term.called == box.now
    and not term.is_wiped_out
}

spec fn is_first_to_wipe_out(box: PenaltyBox, goal: Goal, first: Size?) -> Bool {
  index = first else return every term in box.terms { not can_wipe_out_now(box, term, goal) }
  chosen = box.terms.get(index) else return false
  can_wipe_out_now(box, chosen, goal) and every i, other in box.terms {
    if can_wipe_out_now(box, other, goal) { index <= i }
  }
}

// Whether the term at `index` has been wiped out by that goal, and no other has changed but for its
// match at that stoppage.
spec fn is_wiped_out_of(was: [Term], terms: [Term], index: Int, goal: Int) -> Bool {
  called = was.get(index)?.called else return false
  terms.size == was.size and every i, term in terms {
    if i == index {
      term.ended_by is some(by)
        and by == goal
        and term == Term {
          ..was[i],
          is_cancelled: false,
          start: called,
          end: called,
          ended_by: term.ended_by,
          is_wiped_out: true,
          goals_against: 1,
          status: :over,
        }
    } else {
      term == Term { ..was[i], is_cancelled: term.is_cancelled }
        and (term.called == called or term.is_cancelled == was[i].is_cancelled)
    }
  }
}

// Whether two lists of terms say the same about this instant.
spec fn agree_at(a: [Term], b: [Term], at: Instant) -> Bool {
  holds_same_penalties(a, b) and every i in 0..a.size {
    is_owed_at(a[i], at) == is_owed_at(b[i], at)
      and is_running_at(a[i], at) == is_running_at(b[i], at)
      and (not is_running_at(a[i], at) or a[i].start == b[i].start)
      and (not is_owed_at(a[i], at) or costs_runner(a[i]) == costs_runner(b[i]))
      and a[i].called == b[i].called
      and is_ended_before(a[i], at) == is_ended_before(b[i], at)
  }
}

// Whether the statuses describe this instant, by which those penalties had been called.
spec fn is_present(terms: [Term], at: Instant, called_by: Int) -> Bool {
  every term in terms {
    is_running_at(term, at) == (term.status is :running)
      and is_owed_at(term, at) == (term.status is not :over and term.called <= called_by)
  }
}

// Whether a term has only changed from `now` on, after that many goals.
spec fn continues(was: Term, term: Term, now: Int, goals: Int) -> Bool {
  begins_fairly = if was.status is :waiting {
    term.start == now and term.goals_before == goals
  } else {
    term.start == was.start and term.goals_before == was.goals_before
  }

  // Until its stoppage is over, a term may be wiped out or matched again.
  is_at_call = was.status is :waiting
    and was.called == now
    and term.called == now
    and term.penalty == was.penalty
    and if term.ended_by is some(by) { by == goals } else { term.status is :waiting }

  term == was
    or is_at_call
    or (was.status is not :over
      and term.status is not :waiting
      and term.penalty == was.penalty
      and term.called == was.called
      and term.is_cancelled == was.is_cancelled
      and term.is_wiped_out == was.is_wiped_out
      and (term.ended_by is not some(ending) or ending == goals)
      and begins_fairly
      and (term.end > now or (term.end == now and term.ended_by is some(by) and by == goals)))
}

spec fn all_continue(box: PenaltyBox, terms: [Term]) -> Bool {
  terms.size == box.terms.size
    and every i, term in terms { continues(box.terms[i], term, box.now, box.situations.size) }
}

proof fn same_runners(rules: Rules, a: [Term], b: [Term], side: Side, at: Instant) {
  require agree_at(a, b, at)

  claim runners_on(rules, a, side, at) == runners_on(rules, b, side, at)
}

proof fn instant_stands(rules: Rules, was: [Term], terms: [Term], at: Instant) {
  require agree_at(was, terms, at), is_fair_at(rules, was, at)

  claim is_fair_at(rules, terms, at)

  // The home team's count doesn't change.
  same_runners(rules, was, terms, :home, at)

  // Nor does the visitors', so a box that was full still is.
  same_runners(rules, was, terms, :visitors, at)
  prove every index in 0..terms.size { waits_only_if_it_must(rules, terms, index, at) }
}

proof fn goal_stands(rules: Rules, was: [Term], terms: [Term], index: Int, floor: Situation) {
  require agree_at(was, terms, at_goal(index, floor.second)), is_fair_goal(rules, was, index, floor)

  claim is_fair_goal(rules, terms, index, floor)

  at = at_goal(index, floor.second)
  instant_stands(rules, was, terms, at)

  // The goal could have freed the same penalties as before, so the first of them is the same.
  prove every i in 0..terms.size {
    could_be_freed(rules, terms[i], floor, at) == could_be_freed(rules, was[i], floor, at)
      and could_be_wiped_out(rules, terms[i], floor, at)
        == could_be_wiped_out(rules, was[i], floor, at)
  }
}

proof fn past_stands(box: PenaltyBox, terms: [Term]) {
  require all_continue(box, terms)

  claim is_fair_until(box.rules, terms, box.situations, box.now)

  prove every second in 0..box.now { is_fair_at(box.rules, terms, during(second)) } by {
    instant_stands(box.rules, box.terms, terms, during(second))
  }

  prove every i, floor in box.situations { is_fair_goal(box.rules, terms, i, floor) } by {
    goal_stands(box.rules, box.terms, terms, i, floor)
  }
}

proof fn present_is_fair(box: PenaltyBox, at: Instant, called_by: Int) {
  require is_present(box.terms, at, called_by), is_settled(box, called_by)
  require at.goal is not none or called_by >= box.now

  claim is_fair_at(box.rules, box.terms, at)
  claim runners_on(box.rules, box.terms, :home, at)
    == box.rules.runners - runners_off(box.terms, :home)
  claim runners_on(box.rules, box.terms, :visitors, at)
    == box.rules.runners - runners_off(box.terms, :visitors)

  prove every side: Side {
    runners_on(box.rules, box.terms, side, at) == box.rules.runners - runners_off(box.terms, side)
  }

  // Whatever the code waits for also holds a penalty up in the claims' terms.
  prove every index, term in box.terms {
    waits_only_if_it_must(box.rules, box.terms, index, at)
  } by {
    prove every ahead, other in box.terms {
      if ahead != index and other.called <= called_by and waits_for(term, other, ahead < index) {
        is_held_up_by(box.terms, index, ahead, at)
      }
    }
  }
}

// Nothing happens between `now` and `stop`, at which some terms run out.
proof fn clock_runs_fairly(box: PenaltyBox, terms: [Term], stop: Int) {
  require is_settled(box, box.now), stop > box.now, terms.size == box.terms.size
  require every term in box.terms {
    (term.status is not :running or stop <= term.end)
      and (term.called <= box.now or stop <= term.called)
  }

  require every i, was in box.terms {
    terms[i] == was or (was.status is :running and terms[i] == Term { ..was, status: :over })
  }

  claim is_fair_until(box.rules, terms, box.situations, stop)

  past_stands(box, terms)
  prove every second in box.now..stop { is_fair_at(box.rules, terms, during(second)) } by {
    present_is_fair(box, during(second), box.now)
    instant_stands(box.rules, box.terms, terms, during(second))
  }
}

// `running` and `delayed` are the two penalties that the goal chose between.
proof fn goal_is_fair(
  box: PenaltyBox,
  terms: [Term],
  floor: Situation,
  running: Size?,
  delayed: Size?,
) {
  require were_called_before(box.terms, box.now), floor.second == box.now
  require floor.attackers == box.rules.runners - runners_off(box.terms, floor.goal.side)
  require floor.defenders == box.rules.runners - runners_off(box.terms, floor.goal.side.other())
  require if is_power_play_goal(floor) {
    is_first_to_free(box.rules, box.terms, conceding(floor), running, box.terms.size)
  } else {
    running is none
  }

  require if running is some(first)
      and box.terms.get(first) is some(term)
      and term.penalty.kind is :minor {
    delayed is none
  } else {
    is_first_to_wipe_out(box, floor.goal, delayed)
  }

  require floor.counted_against == (delayed else running)

  require is_settled(box, box.now - 1), all_continue(box, terms)
  require every i, was in box.terms {
    was.status is :running or was.called == box.now or terms[i] == was
  }

  claim is_fair_until(box.rules, terms, box.situations + [floor], box.now)

  index = box.situations.size
  past_stands(box, terms)
  present_is_fair(box, at_goal(index, box.now), box.now - 1)
  prove counts_against_first(box.rules, box.terms, floor, at_goal(index, box.now))
  goal_stands(box.rules, box.terms, terms, index, floor)
}

// A penalty that loses its match costs a runner from now on, when nothing else has yet begun.
proof fn costly_stay_first(box: PenaltyBox, terms: [Term], index: Int) {
  require were_called_before(box.terms, box.now)
  require is_wiped_out_of(box.terms, terms, index, box.situations.size)
  require box.terms.get(index) is some(minor) and minor.called == box.now

  claim serves_costly_first(terms)
}

proof fn fair_to_the_end(box: PenaltyBox) {
  require every term in box.terms { term.status is :over }

  claim every second: Int {
    second < 0 or is_fair_at(box.rules, box.terms, during(second))
  } by {
    // From now on the box is empty.
    if second >= box.now { present_is_fair(box, during(second), second) }
  }

  claim every i, floor in box.situations { is_fair_goal(box.rules, box.terms, i, floor) }
}

proof fn minor_is_freed(rules: Rules, timeline: Timeline, index: Int) {
  require 0 <= index < timeline.situations.size
  require is_fair_goal(rules, timeline.terms, index, timeline.situations[index])
  require every i, term in timeline.terms {
    is_ended_fairly(term, i, timeline.situations)
      and ends_on_last_goal(rules, term, goals_counted(timeline.situations, i))
  }

  claim frees_a_minor(rules, timeline.terms, index, timeline.situations[index])
}

proof fn minor_is_wiped_out(rules: Rules, timeline: Timeline, index: Int) {
  require 0 <= index < timeline.situations.size
  require is_fair_goal(rules, timeline.terms, index, timeline.situations[index])
  require every i, term in timeline.terms {
    is_ended_fairly(term, i, timeline.situations)
      and ends_on_last_goal(rules, term, goals_counted(timeline.situations, i))
  }

  claim wipes_out_a_minor(rules, timeline.terms, index, timeline.situations[index])
}
