// Replays a game, to find when each penalty begins and ends, and who is on the floor for each
// goal. Times are in seconds of play.
part fair_play, proofs/cancelling, proofs/history, proofs/progress

import ./game { Goal, Number, Penalty, Side }
import ./rules { Kind, Rules }

type Status = waiting | running | over

// A penalty and the time that's served for it. Until it begins, `start` and `end` are the earliest
// that they could be.
pub type Term {
  pub readonly penalty: Penalty,
  pub readonly called: Int,
  pub readonly is_cancelled: Bool,
  pub readonly start: Int,
  pub readonly end: Int,
  pub readonly ended_by: Size? = none,      // The index of the goal that cut it short.
  pub readonly is_wiped_out: Bool = false,  // It was delayed, and that goal came before it began.
  // Scored before it began. This places it among the events of that second.
  goals_before: Size = 0,
  goals_against: Int = 0,
  status: Status,
}

// Whether the team plays a runner short while this penalty runs. A cancelled one is still served.
pub fn Term.shortens_team(self) -> Bool {
  @penalty.kind.shortens_team and not @is_cancelled and not @is_wiped_out
}

// The player who sits for a penalty on a sheet, which mustn't have been wiped out.
pub fn Term.server(self) -> Number {
  @penalty.served_by else panic("a sheet names a server for each penalty that's served")
}

pub fn Term.has_same_server(self, other: Term) -> Bool {
  @penalty.side == other.penalty.side and @penalty.served_by == other.penalty.served_by
}

// Whether the player is off the floor for a goal or a goalie change at this second. Waiting for the
// penalty to begin counts too.
pub fn Term.keeps_out(self, second: Int) -> Bool {
  @called < second and (second < @end or @penalty.kind is :game_misconduct)
}

// The time that's still to be served at this second, unless a later goal cuts it short.
pub fn Term.time_left(self, rules: Rules, second: Int) -> Int {
  rules.length_of(@penalty.kind) - max(second - @start, 0)
}

// The floor as a goal went in: the runners of the team that scored, and of the other.
pub data Situation {
  goal: Goal,
  second: Int,
  attackers: Int,
  defenders: Int,
  counted_against: Size?,  // The index of the penalty that the goal ended, or helps to end.
}

// These have an item for each goal and each penalty, in the same order.
pub data Timeline { situations: List<Situation>, terms: List<Term> }

spec fn holds_same_penalties(terms: [Term], before: [Term]) -> Bool {
  terms.size == before.size and every i, term in terms { term.penalty == before[i].penalty }
}

// No penalty has been wiped out since, and so none has been matched again.
spec fn holds_same_matches(terms: [Term], before: [Term]) -> Bool {
  terms.size == before.size and every i, term in terms {
    term.penalty == before[i].penalty
      and term.called == before[i].called
      and term.is_cancelled == before[i].is_cancelled
      and term.is_wiped_out == before[i].is_wiped_out
  }
}

// The goals have to be in the order that they were scored, and the penalties in the order that
// they're to be served.
pub fn replay(rules: Rules, goals: [Goal], penalties: [Penalty]) -> Timeline {
  require goals.all(goal => goal.at.exists(rules))
  require every i in 1..goals.size { goals[i - 1].at.second(rules) <= goals[i].at.second(rules) }

  claim terminates

  // No event is lost, or moved to another time.
  claim result.terms.size == penalties.size and result.situations.size == goals.size
  claim every i, term in result.terms { term.penalty == penalties[i] }
  claim every i, floor in result.situations {
    floor.goal == goals[i] and floor.second == goals[i].at.second(rules)
  }

  // **Full time.** Unless a goal ends it, a penalty lasts exactly as long as the rules say.
  claim every term in result.terms { term.status is :over and is_timed_right(rules, term) }

  // **One goal, one penalty.** It's the other team's, and either the goal was on a power play, or
  // it's a delayed minor that was called at the goal's second.
  claim every i, a in result.terms {
    every j, b in result.terms {
      if a.ended_by is not none and a.ended_by == b.ended_by { i == j }
    }
  }

  claim every i, term in result.terms { is_ended_fairly(term, i, result.situations) }

  // **Enough runners.**
  claim every floor in result.situations { has_legal_strength(rules, floor) }

  // **The queue.** In each second of play there are enough runners, nobody serves two penalties at
  // once, and a penalty waits only while it has to.
  claim every second: Int {
    second < 0 or is_fair_at(rules, result.terms, during(second))
  }

  // A player serves first the penalties that cost a runner.
  claim serves_costly_first(result.terms)

  // **The runners for a goal** are those that the starts and releases leave on the floor, and the
  // queue's rules hold at that moment too. If it's on a power play, it counts against the first
  // penalty that a goal can end.
  claim every i, floor in result.situations { is_fair_goal(rules, result.terms, i, floor) }

  // **Early release** comes with just as many of those goals as the rules ask.
  claim every i, term in result.terms {
    ends_on_last_goal(rules, term, goals_counted(result.situations, i))
  }

  // **Matching penalties** cancel one for one, and so no team is let off alone.
  claim every term in result.terms { cancels_in_pairs(rules, result.terms, term) }
  claim every term in result.terms {
    if term.is_cancelled { has_cancelled_match(result.terms, term) }
  }

  // Where one goal ends a minor, a power-play goal against a team that's short for one frees a
  // player there and then.
  claim every i, floor in result.situations { frees_a_minor(rules, result.terms, i, floor) }

  // **Delayed minors.**
  claim every i, floor in result.situations { wipes_out_a_minor(rules, result.terms, i, floor) }

  // One that's wiped out is owed in no second and at no goal, and so never costs a runner.
  claim every term in result.terms {
    if term.is_wiped_out {
      term.end == term.called and every at: Instant { not is_owed_at(term, at) }
    }
  }

  timeline = play(rules, goals, new_terms(rules, penalties))
  proof matches_cancel(rules, timeline.terms)
  prove every i, floor in timeline.situations {
    frees_a_minor(rules, timeline.terms, i, floor)
  } by {
    minor_is_freed(rules, timeline, i)
  }

  prove every i, floor in timeline.situations {
    wipes_out_a_minor(rules, timeline.terms, i, floor)
  } by {
    minor_is_wiped_out(rules, timeline, i)
  }

  timeline
}

fn new_terms(rules: Rules, penalties: [Penalty]) -> List<Term> {
  claim result.size == penalties.size
  claim every i, term in result { term == new_term(rules, penalties[i], term.is_cancelled) }
  claim are_matched(rules, result)

  unmatched = penalties.map(penalty => new_term(rules, penalty, is_cancelled: false))
  terms = List.filled_by(
    penalties.size,
    index => new_term(rules, penalties[index], has_match(rules, unmatched, index)),
  )

  prove every i in 0..terms.size {
    is_matched(rules, terms, i) == is_matched(rules, unmatched, i)
  } by {
    match_stands(rules, unmatched, terms, i)
  }

  terms
}

// Runs the clock from the opening face-off until the last penalty is over.
fn play(rules: Rules, goals: [Goal], take terms: List<Term>) -> Timeline {
  proved require goals.all(goal => goal.at.exists(rules))
  proved require every i in 1..goals.size {
    goals[i - 1].at.second(rules) <= goals[i].at.second(rules)
  }

  proved require every term in terms { term == new_term(rules, term.penalty, term.is_cancelled) }
  proved require are_matched(rules, terms)

  claim are_matched(rules, result.terms)
  claim holds_same_penalties(result.terms, old terms) and result.situations.size == goals.size
  claim every i, floor in result.situations {
    floor.goal == goals[i] and floor.second == goals[i].at.second(rules)
  }

  claim every term in result.terms { term.status is :over and is_timed_right(rules, term) }
  claim every i, term in result.terms { is_ended_fairly(term, i, result.situations) }
  claim every floor in result.situations { has_legal_strength(rules, floor) }
  claim every second: Int {
    second < 0 or is_fair_at(rules, result.terms, during(second))
  }

  claim every i, floor in result.situations { is_fair_goal(rules, result.terms, i, floor) }
  claim every i, term in result.terms {
    ends_on_last_goal(rules, term, goals_counted(result.situations, i))
  }

  claim serves_costly_first(result.terms)

  var box = PenaltyBox { rules, terms }
  for index, goal in goals {
    invariant box.now == if index == 0 { 0 } else { goals[index - 1].at.second(rules) }
    invariant were_called_before(box.terms, box.now)

    second = goal.at.second(rules)
    spec earlier = box.terms
    while box.now < second { box.step(second) }

    proof matches_stand(rules, earlier, box.terms)
    box.score(goal)
  }

  while box.terms.any(term => term.status is not :over) {
    decreases stops_left(box.terms, box.now)

    box.step(none)
  }

  proof fair_to_the_end(box)
  Timeline { situations: box.situations, terms: box.terms }
}

// At each stoppage, a team's first minor is matched with the other team's first, its second with
// their second, and so on. Majors are matched in the same way. One that's wiped out is left out.
fn has_match(rules: Rules, terms: [Term], index: Size) -> Bool {
  require index < terms.size

  claim result == is_matched(rules, terms, index)

  term = terms[index]
  earlier = count_alike(terms[..index], term, term.penalty.side)
  opposing = count_alike(terms, term, term.penalty.side.other())
  rules.matching_penalties_cancel
    and term.penalty.kind.shortens_team
    and not term.is_wiped_out
    and earlier < opposing
}

// How many of a team's penalties are of the same kind as this one, and at the same stoppage.
fn count_alike(terms: [Term], term: Term, side: Side) -> Size {
  terms.count(
    other => other.called == term.called
      and other.penalty.side == side
      and other.penalty.kind == term.penalty.kind
      and not other.is_wiped_out
  )
}

fn new_term(rules: Rules, penalty: Penalty, is_cancelled: Bool) -> Term {
  called = penalty.at.second(rules)
  length = rules.length_of(penalty.kind)
  status: Status = if length == 0 { :over } else { :waiting }
  Term { penalty, called, is_cancelled, start: called, end: called + length, status }
}

// Both teams' penalties, at the second `now`. proofs/history.stet says how its claims give
// `replay`'s.
type PenaltyBox { rules: Rules, terms: List<Term>, situations: List<Situation> = [], now: Int = 0 }
  claim every term in @terms { is_timed_right(@rules, term) }
  claim every term in @terms { term.status is :over or term.ended_by is none }
  claim every term in @terms {
    if term.status is :running { term.start <= @now < term.end }
  }
  claim every term in @terms {
    if term.status is :waiting { term.start < term.end }
  }
  claim every i, term in @terms { is_ended_fairly(term, i, @situations) }
  claim every floor in @situations { has_legal_strength(@rules, floor) }

  claim @now >= 0
  claim every term in @terms {
    if term.status is :over { term.end <= @now or term.end == term.called }
  }
  claim every term in @terms { term.goals_before <= @situations.size }
  claim every i, a in @terms {
    every j, b in @terms {
      if have_same_server(a, b) and a.status is :running and b.status is :running { i == j }
    }
  }
  claim every i, term in @terms { term.goals_against == goals_counted(@situations, i) }
  claim every term in @terms { ends_on_last_goal(@rules, term, term.goals_against) }
  claim serves_costly_first(@terms)
  claim is_fair_until(@rules, @terms, @situations, @now)

  // Neither team is ever below the fewest runners, between goals too.
  claim @rules.runners - runners_off(@terms, :home) >= @rules.fewest_runners
  claim @rules.runners - runners_off(@terms, :visitors) >= @rules.fewest_runners

fn keeps_runner_off(term: Term, side: Side) -> Bool {
  term.status is :running and term.shortens_team() and term.penalty.side == side
}

fn runners_off(terms: [Term], side: Side) -> Size {
  terms.count(term => keeps_runner_off(term, side))
}

// Whether `term` is held up by another of the same player's penalties. A player serves one at a
// time, beginning with those that leave the team short.
fn waits_for(term: Term, other: Term, is_other_earlier: Bool) -> Bool {
  if other.status is :over or other.penalty.side != term.penalty.side { return false }
  has_same_server = other.penalty.served_by == term.penalty.served_by
  if has_same_server and other.status is :running { return true }
  if term.shortens_team() {
    return has_same_server and other.shortens_team() and is_other_earlier
  }

  // A misconduct also waits for the offender's minor or major while a teammate serves that.
  has_same_offender =
    term.penalty.offender is not none and other.penalty.offender == term.penalty.offender

  (has_same_server or has_same_offender) and (other.shortens_team() or is_other_earlier)
}

fn PenaltyBox.is_players_turn(self, index: Size, called_by: Int) -> Bool {
  require index < @terms.size

  claim result == not is_behind_another(@terms, index, called_by)

  for at, other in @terms {
    if at != index and other.called <= called_by and waits_for(@terms[index], other, at < index) {
      return false
    }
  }

  true
}

fn PenaltyBox.start_if_ready(edit self, index: Size, called_by: Int) {
  require index < @terms.size, called_by <= @now
  proved require called_by >= @now - 1, were_called_before(@terms, called_by + 1)

  claim holds_same_matches(@terms, old @terms)
  claim were_called_before(@terms, called_by + 1)
  claim have_same_left(@terms, old @terms)

  claim cannot_start(self, index, called_by)
  claim every other in 0..@terms.size {
    if cannot_start(old self, other, called_by) { cannot_start(self, other, called_by) }
  }

  term = @terms[index]
  if term.status is not :waiting or term.called > called_by { return }

  // One that costs no runner may have to wait for a penalty that's still to be called this second.
  if called_by < @now and not term.shortens_team() { return }
  has_room = @rules.runners - runners_off(@terms, term.penalty.side) > @rules.fewest_runners
  if (has_room or not term.shortens_team()) and @is_players_turn(index, called_by) {
    end = @now + @rules.length_of(term.penalty.kind)
    @terms[index] = Term {
      ..term,
      start: @now,
      end,
      goals_before: @situations.size,
      status: :running,
    }

    proof past_stands(old self, @terms)
  }
}

// Starts the penalties that can begin now, of those that were called by that second.
fn PenaltyBox.start_ready(edit self, called_by: Int) {
  require called_by <= @now
  proved require called_by >= @now - 1, were_called_before(@terms, called_by + 1)

  claim holds_same_matches(@terms, old @terms)
  claim were_called_before(@terms, called_by + 1)
  claim have_same_left(@terms, old @terms)

  claim is_settled(self, called_by)

  for index in 0..@terms.size {
    // One pass is enough, since starting a penalty never lets another begin.
    invariant every done in 0..index { cannot_start(self, done, called_by) }

    @start_if_ready(index, called_by)
  }
}

// Starts the penalties that can begin now, and runs the clock until one is called or runs out, or
// else to `limit`.
fn PenaltyBox.step(edit self, limit: Int?) {
  require limit is not some(second) or second > @now
  proved require limit is not none or @terms.any(term => term.status is not :over)

  claim if limit is none { stops_left(@terms, @now) < stops_left(old @terms, old @now) }
  claim @now > old @now
  claim holds_same_matches(@terms, old @terms)
  claim if limit is some(second) { @now <= second }
  claim were_called_before(@terms, @now)

  @start_ready(@now)
  proof queue_moves(self)
  stop = @next_stop(limit)
  spec before = self
  for edit term in @terms {
    if term.status is :running and term.end == stop { term.status = :over }
  }

  proof clock_runs_fairly(before, @terms, stop)
  prove if limit is none { stops_left(@terms, stop) < stops_left(old @terms, @now) } by {
    stop_is_passed(old @terms, @terms, @now, stop)
  }

  @now = stop
}

fn PenaltyBox.next_stop(self, limit: Int?) -> Int {
  proved require limit is not none or has_next_stop(@terms, @now)

  claim never panics
  claim limit is not none or any term in @terms { is_stop(term, @now, result) }
  claim if limit is some(second) { result <= second }
  claim if limit is not some(second) or second > @now { result > @now }
  claim every term in @terms {
    if term.status is :running { result <= term.end }
  }

  claim every term in @terms {
    if term.called > @now { result <= term.called }
  }

  var stop = limit
  for index, term in @terms {
    invariant every seen in @terms[..index] {
      if seen.status is :running { stop is some(soonest) and soonest <= seen.end }
    }

    invariant every seen in @terms[..index] {
      if seen.called > @now { stop is some(soonest) and soonest <= seen.called }
    }

    if term.status is :running { stop = min(stop else term.end, term.end) }
    if term.called > @now { stop = min(stop else term.called, term.called) }
  }

  stop else panic("a penalty only waits for one that's running")
}

// Takes a goal that's scored now.
fn PenaltyBox.score(edit self, goal: Goal) {
  proved require were_called_before(@terms, @now), are_matched(@rules, @terms)

  claim were_called_before(@terms, @now) and are_matched(@rules, @terms)
  claim @situations.size == old @situations.size + 1
  claim @situations[..old @situations.size] == old @situations
  claim @situations.last() is some(added) and added.goal == goal and added.second == @now
  claim holds_same_penalties(@terms, old @terms)

  // The goal stops the clock, so a penalty at the same second comes after it.
  @start_ready(@now - 1)
  proof matches_stand(@rules, old @terms, @terms)
  spec before = self
  attackers = @rules.runners - runners_off(@terms, goal.side)
  defenders = @rules.runners - runners_off(@terms, goal.side.other())
  is_power_play = attackers > defenders and not goal.is_penalty_shot
  running = if is_power_play { @first_to_free(goal.side.other()) } else { none }

  // A goal counts against just one penalty: a running minor, a delayed minor, or else a major.
  frees_minor = running is some(first) and @terms[first].penalty.kind is :minor
  delayed = if frees_minor { none } else { @first_to_wipe_out(goal) }
  if delayed is some(index) {
    wipe_out(@rules, edit @terms, index, @situations.size)
    proof costly_stay_first(before, @terms, index)
  } else if running is some(index) {
    edit term = @terms[index]
    term.goals_against += 1
    if term.goals_against == @rules.goals_to_end(term.penalty.kind) {
      term = Term { ..term, end: @now, ended_by: @situations.size, status: :over }
    }
  }

  floor = Situation {
    goal,
    second: @now,
    attackers,
    defenders,
    counted_against: delayed else running,
  }

  prove if delayed is none { are_matched(@rules, @terms) } by {
    matches_stand(@rules, before.terms, @terms)
  }

  proof goal_is_fair(before, @terms, floor, running, delayed)
  @situations.push(floor)
}

// The penalty that a power-play goal against this team counts toward: a minor before a major, and
// then the one that began first.
fn PenaltyBox.first_to_free(self, side: Side) -> Size? {
  claim is_first_to_free(@rules, @terms, side, result, @terms.size)

  var first: Size? = none
  for index, term in @terms {
    can_end = keeps_runner_off(term, side) and @rules.goals_to_end(term.penalty.kind) > 0
    if can_end and (first is not some(best) or is_freed_before(term, @terms[best])) {
      first = index
    }
  }

  first
}

// The delayed minor that this goal, which is scored now, could end before it begins.
fn PenaltyBox.first_to_wipe_out(self, goal: Goal) -> Size? {
  claim is_first_to_wipe_out(self, goal, result)

  if goal.is_penalty_shot or @rules.goals_to_end_minor != 1 { return none }
  @terms.find_where(
    term => term.called == @now
      and term.penalty.is_delayed
      and term.penalty.kind is :minor
      and term.penalty.side != goal.side
      and not term.is_wiped_out
  )
}

// Ends a minor at its call, by the goal with that index. The rest of the stoppage's penalties
// haven't begun either, and are matched again without it.
fn wipe_out(rules: Rules, edit terms: List<Term>, index: Size, goal: Size) {
  require index < terms.size
  proved require are_matched(rules, terms)

  claim are_matched(rules, terms)
  claim is_wiped_out_of(old terms, terms, index, goal)

  called = terms[index].called
  terms[index] = Term {
    ..terms[index],
    start: called,
    end: called,
    ended_by: goal,
    is_wiped_out: true,
    goals_against: 1,
    status: :over,
  }

  spec wiped = terms
  for at in 0..terms.size {
    invariant terms.size == wiped.size and every i, term in terms {
      term == Term {
        ..wiped[i],
        is_cancelled: if i < at and term.called == called {
          is_matched(rules, wiped, i)
        } else {
          wiped[i].is_cancelled
        },
      }
    }

    proof match_stands(rules, wiped, terms, at)
    if terms[at].called == called { terms[at].is_cancelled = has_match(rules, terms, at) }
  }

  prove every i, term in terms { term.is_cancelled == is_matched(rules, terms, i) } by {
    match_stands(rules, if term.called == called { wiped } else { old terms }, terms, i)
  }
}

fn is_freed_before(term: Term, other: Term) -> Bool {
  if term.penalty.kind == other.penalty.kind { return term.start < other.start }
  term.penalty.kind is :minor
}
