// The terms that `replay`'s claims are written in. They read only what it returns.
part of penalty_box

// These two say again what Rules does, so that a slip there can't change the claims as well.
pub spec fn full_length(rules: Rules, kind: Kind) -> Int {
  match kind {
    :minor => rules.minor_seconds
    :major => rules.major_seconds
    :misconduct => rules.misconduct_seconds
    :game_misconduct => 0
  }
}

spec fn goals_needed(rules: Rules, term: Term) -> Int {
  match term.penalty.kind {
    :minor => rules.goals_to_end_minor
    :major => rules.goals_to_end_major
    :misconduct | :game_misconduct => 0
  }
}

pub spec fn is_timed_right(rules: Rules, term: Term) -> Bool {
  full_time = term.start + full_length(rules, term.penalty.kind)
  term.penalty.at.second(rules) == term.called
    and term.called <= term.start
    and (term.penalty.kind is not :game_misconduct or term.start == term.called)
    and if term.ended_by is none {
      term.end == full_time
    } else {
      term.start <= term.end < full_time
    }
}

spec fn is_ended_fairly(term: Term, index: Int, situations: [Situation]) -> Bool {
  by = term.ended_by else return not term.is_wiped_out
  floor = situations.get(by) else return false
  floor.counted_against is some(counted)
    and counted == index
    and term.end == floor.second
    and term.penalty.side != floor.goal.side
    and term.penalty.kind is :minor | :major
    and not term.is_cancelled
    and not floor.goal.is_penalty_shot
    and if term.is_wiped_out {
      term.penalty.is_delayed and term.penalty.kind is :minor and term.called == floor.second
    } else {
      floor.attackers > floor.defenders and term.called < floor.second
    }
}

spec fn has_legal_strength(rules: Rules, floor: Situation) -> Bool {
  rules.fewest_runners <= floor.attackers <= rules.runners
    and rules.fewest_runners <= floor.defenders <= rules.runners
}

// Whether the term has been worked out to its end, as all are that `replay` returns.
pub spec fn is_final(term: Term) -> Bool { term.status is :over }

// Whether two penalties are of one kind, and were called at one stoppage, and neither was wiped
// out.
spec fn are_alike(a: Term, b: Term) -> Bool {
  a.penalty.kind == b.penalty.kind
    and a.called == b.called
    and not a.is_wiped_out
    and not b.is_wiped_out
}

spec fn given_like(terms: [Term], term: Term, side: Side) -> Int {
  terms.count(other => other.penalty.side == side and are_alike(other, term))
}

spec fn cancelled_like(terms: [Term], term: Term, side: Side) -> Int {
  terms.count(other => other.penalty.side == side and are_alike(other, term) and other.is_cancelled)
}

// Of the penalties like this one, both teams have as many cancelled as can be paired off.
spec fn cancels_in_pairs(rules: Rules, terms: [Term], term: Term) -> Bool {
  opaque
  can_cancel = rules.matching_penalties_cancel and term.penalty.kind is :minor | :major
  pairs = min(given_like(terms, term, :home), given_like(terms, term, :visitors))
  cancelled = if can_cancel { pairs } else { 0 }
  cancelled_like(terms, term, :home) == cancelled
    and cancelled_like(terms, term, :visitors) == cancelled
}

spec fn has_cancelled_match(terms: [Term], term: Term) -> Bool {
  opaque
  any other in terms {
    other.penalty.side != term.penalty.side and are_alike(other, term) and other.is_cancelled
  }
}

// A point in the game. It's either the second of play that begins at `second`, or the moment at
// which the goal with that index went in, before the penalties that were called at the same time.
pub spec data Instant { second: Int, goal: Int? }

pub spec fn during(second: Int) -> Instant { Instant { second, goal: none } }
spec fn at_goal(index: Int, second: Int) -> Instant { Instant { second, goal: index } }

// Whether the penalty had been called, and its player hadn't been released.
pub spec fn is_owed_at(term: Term, at: Instant) -> Bool {
  is_called = if at.goal is none { term.called <= at.second } else { term.called < at.second }
  awaits_goal = at.goal is some(index) and term.ended_by is some(by) and index <= by
  is_released = term.end < at.second or (term.end == at.second and not awaits_goal)
  is_called and (term.status is :waiting or not is_released)
}

pub spec fn is_running_at(term: Term, at: Instant) -> Bool {
  follows_goal = at.goal is some(index) and index < term.goals_before
  has_begun = term.start < at.second or (term.start == at.second and not follows_goal)
  is_owed_at(term, at) and term.status is not :waiting and has_begun
}

pub spec fn costs_runner(term: Term) -> Bool {
  term.penalty.kind is :minor | :major and not term.is_cancelled and not term.is_wiped_out
}

spec fn is_runner_off(term: Term, side: Side, at: Instant) -> Bool {
  term.penalty.side == side and costs_runner(term) and is_running_at(term, at)
}

pub spec fn runners_on(rules: Rules, terms: [Term], side: Side, at: Instant) -> Int {
  rules.runners - terms.count(term => is_runner_off(term, side, at))
}

// Whether the term at `index` is held up by the one at `ahead`. That's one that the same player is
// serving or has to serve first. For a term that costs no runner, it may also be an earlier one of
// the same offender's.
pub spec fn is_held_up_by(terms: [Term], index: Int, ahead: Int, at: Instant) -> Bool {
  term = terms.get(index) else return false
  other = terms.get(ahead) else return false
  if ahead == index or other.penalty.side != term.penalty.side { return false }
  goes_first = if costs_runner(other) == costs_runner(term) {
    ahead < index
  } else {
    costs_runner(other)
  }

  is_owed_at(other, at)
    and if other.penalty.served_by == term.penalty.served_by {
      is_running_at(other, at) or goes_first
    } else {
      term.penalty.offender is not none
        and other.penalty.offender == term.penalty.offender
        and not costs_runner(term)
        and goes_first
    }
}

pub spec fn waits_only_if_it_must(rules: Rules, terms: [Term], index: Int, at: Instant) -> Bool {
  opaque
  term = terms.get(index) else return true
  if not is_owed_at(term, at) or is_running_at(term, at) { return true }

  // One that costs no runner makes no difference to a goal, and begins as the clock starts again.
  if at.goal is not none and not costs_runner(term) { return true }
  is_box_full = runners_on(rules, terms, term.penalty.side, at) == rules.fewest_runners
  (costs_runner(term) and is_box_full)
    or any ahead in 0..terms.size { is_held_up_by(terms, index, ahead, at) }
}

pub spec fn have_same_server(a: Term, b: Term) -> Bool {
  a.penalty.side == b.penalty.side and a.penalty.served_by == b.penalty.served_by
}

spec fn serves_one_at_a_time(terms: [Term], at: Instant) -> Bool {
  opaque
  every i, a in terms {
    every j, b in terms {
      if have_same_server(a, b) and is_running_at(a, at) and is_running_at(b, at) { i == j }
    }
  }
}

// The rules that hold at every instant.
pub spec fn is_fair_at(rules: Rules, terms: [Term], at: Instant) -> Bool {
  opaque
  runners_on(rules, terms, :home, at) >= rules.fewest_runners
    and runners_on(rules, terms, :visitors, at) >= rules.fewest_runners
    and serves_one_at_a_time(terms, at)
    and every index in 0..terms.size { waits_only_if_it_must(rules, terms, index, at) }
}

spec fn is_fair_goal(rules: Rules, terms: [Term], index: Int, floor: Situation) -> Bool {
  opaque
  at = at_goal(index, floor.second)
  is_fair_at(rules, terms, at)
    and floor.attackers == runners_on(rules, terms, floor.goal.side, at)
    and floor.defenders == runners_on(rules, terms, conceding(floor), at)
    and counts_against_first(rules, terms, floor, at)
}

spec fn conceding(floor: Situation) -> Side {
  if floor.goal.side is :home { :visitors } else { :home }
}

spec fn is_power_play_goal(floor: Situation) -> Bool {
  floor.attackers > floor.defenders and not floor.goal.is_penalty_shot
}

spec fn could_be_freed(rules: Rules, term: Term, floor: Situation, at: Instant) -> Bool {
  is_power_play_goal(floor)
    and is_runner_off(term, conceding(floor), at)
    and goals_needed(rules, term) > 0
}

// A minor goes before a major, then the one that began first, and then the one that's listed first.
spec fn is_freed_first(term: Term, index: Int, other: Term, other_index: Int) -> Bool {
  if term.penalty.kind != other.penalty.kind { return term.penalty.kind is :minor }
  term.start < other.start or (term.start == other.start and index <= other_index)
}

spec fn is_ended_before(term: Term, at: Instant) -> Bool {
  at.goal is some(index) and term.ended_by is some(by) and by < index
}

// Whether it's a delayed minor at the goal's second, which no earlier goal has wiped out.
spec fn could_be_wiped_out(rules: Rules, term: Term, floor: Situation, at: Instant) -> Bool {
  rules.goals_to_end_minor == 1
    and not floor.goal.is_penalty_shot
    and term.penalty.is_delayed
    and term.penalty.kind is :minor
    and term.penalty.side == conceding(floor)
    and term.called == floor.second
    and not is_ended_before(term, at)
}

// A goal counts against the first of the penalties that it could, and against none only if there
// are none. A delayed minor goes after a running minor, and before a major.
spec fn counts_against_first(rules: Rules, terms: [Term], floor: Situation, at: Instant) -> Bool {
  opaque
  index = floor.counted_against else return every term in terms {
    not could_be_freed(rules, term, floor, at) and not could_be_wiped_out(rules, term, floor, at)
  }

  chosen = terms.get(index) else return false
  if could_be_wiped_out(rules, chosen, floor, at) {
    return every i, other in terms {
      (if could_be_wiped_out(rules, other, floor, at) { index <= i })
        and if could_be_freed(rules, other, floor, at) { other.penalty.kind is :major }
    }
  }

  could_be_freed(rules, chosen, floor, at) and every i, other in terms {
    (if could_be_freed(rules, other, floor, at) { is_freed_first(chosen, index, other, i) })
      and if could_be_wiped_out(rules, other, floor, at) { chosen.penalty.kind is :minor }
  }
}

spec fn goals_counted(situations: [Situation], index: Int) -> Int {
  situations.count(floor => floor.counted_against is some(counted) and counted == index)
}

// A penalty is cut short exactly when as many goals have counted against it as the rules ask.
spec fn ends_on_last_goal(rules: Rules, term: Term, goals: Int) -> Bool {
  needed = goals_needed(rules, term)
  if term.ended_by is none { goals == 0 or goals < needed } else { goals == needed }
}

spec fn frees_a_minor(rules: Rules, terms: [Term], index: Int, floor: Situation) -> Bool {
  opaque
  is_short_for_minor = any term in terms {
    term.penalty.kind is :minor
      and is_runner_off(term, conceding(floor), at_goal(index, floor.second))
  }

  if rules.goals_to_end_minor != 1 or not is_power_play_goal(floor) or not is_short_for_minor {
    return true
  }

  any freed in terms {
    freed.penalty.kind is :minor
      and freed.penalty.side == conceding(floor)
      and freed.end == floor.second
      and freed.ended_by is some(by)
      and by == index
  }
}

// A goal wipes out a minor exactly when there's one that it could, and no running minor to end.
spec fn wipes_out_a_minor(rules: Rules, terms: [Term], index: Int, floor: Situation) -> Bool {
  opaque
  at = at_goal(index, floor.second)
  has_delayed = any term in terms { could_be_wiped_out(rules, term, floor, at) }
  has_running = any term in terms {
    term.penalty.kind is :minor and could_be_freed(rules, term, floor, at)
  }

  (has_delayed and not has_running) == any term in terms {
    term.is_wiped_out and term.ended_by is some(by) and by == index
  }
}

spec fn have_same_offender(a: Term, b: Term) -> Bool {
  a.penalty.side == b.penalty.side
    and a.penalty.offender is not none
    and a.penalty.offender == b.penalty.offender
}

// A misconduct or a cancelled penalty doesn't begin while its player or its offender owes one that
// costs a runner, even one that's called at that very second.
pub spec fn serves_costly_first(terms: [Term]) -> Bool {
  opaque
  every costly in terms {
    every other in terms {
      if (have_same_server(costly, other) or have_same_offender(costly, other))
          and costs_runner(costly)
          and not costs_runner(other)
          and other.penalty.kind is not :game_misconduct
          and not other.is_wiped_out
          and other.status is not :waiting
          and costly.called <= other.start {
        costly.status is :over and costly.end <= other.start
      }
    }
  }
}
