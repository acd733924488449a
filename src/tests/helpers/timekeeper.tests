// A timekeeper who has a stopwatch for each penalty, and who looks at them all once a second. The
// tests compare the program with the timekeeper, who calls none of its code.
import /src/clock { ClockTime }
import /src/game { Goal, GoalieChange, Number, Penalty, Side }
import /src/rules { Rules }

pub data Stopwatch {
  penalty: Penalty,
  left: Int,
  goals_left: Int,
  is_called: Bool = false,
  is_cancelled: Bool = false,
  start: Int? = none,
  end: Int? = none,
  ended_by: Size? = none,
  is_wiped_out: Bool = false,
  needs_server: Bool = false,
}

fn Stopwatch.is_running(self) -> Bool { @start is not none and @end is none }

pub fn Stopwatch.is_owed_by(self, side: Side) -> Bool {
  @penalty.side == side and @is_called and @end is none
}

pub fn Stopwatch.costs_runner(self) -> Bool {
  @penalty.kind is :minor | :major and not @is_cancelled
}

// Why the timekeeper says that a game can't have gone that way.
pub type Objection =
  | credit_in_box
  | nobody_serves
  | server_ejected
  | server_sitting_out
  | server_standing_in
  | goalie_serves
  | goes_in_from_box
  | goes_in_ejected

pub data Net { goalie: Number? = none, is_empty: Bool = false }

// The floor and the stopwatches as the clock starts again. The runners leave out any extra one.
pub data Restart { runners: List<Int>, nets: [Net; 2], watches: List<Stopwatch> }

pub data Timekeeper {
  rules: Rules,
  watches: List<Stopwatch>,
  nets: [Net; 2] = [Net {}, Net {}],
  floors: List<(Int, Int)> = [],
  goal_nets: List<(Net, Net)> = [],  // For each goal, its own team's and then the other's.
  objections: List<Objection> = [],
  restarts: List<Restart> = [],  // One for each second.
  now: Int = 0,
}

fn Timekeeper.runners(self, side: Side) -> Int {
  @rules.runners
    - @watches.count(w => w.penalty.side == side and w.is_running() and w.costs_runner())
}

fn Timekeeper.may_start(self, index: Size) -> Bool {
  watch = @watches[index]
  mine = watch.penalty
  if not watch.is_called or watch.start is not none { return false }
  if watch.costs_runner() and @runners(mine.side) == @rules.fewest_runners { return false }
  for at, other in @watches {
    if at == index or not other.is_called or other.end is not none { continue }
    if other.penalty.side != mine.side { continue }
    goes_first = if other.costs_runner() == watch.costs_runner() {
      at < index
    } else {
      other.costs_runner()
    }

    if other.penalty.served_by == mine.served_by {
      if other.is_running() or goes_first { return false }
    } else if mine.offender is not none and other.penalty.offender == mine.offender {
      if goes_first and not watch.costs_runner() { return false }
    }
  }

  true
}

fn Timekeeper.start_watches(edit self) {
  for index in 0..@watches.size {
    if @may_start(index) { @watches[index].start = @now }
  }
}

fn Timekeeper.call(edit self, indexes: [Size]) {
  for index in indexes {
    edit watch = @watches[index]
    watch.is_called = true
    if watch.left == 0 { (watch.start, watch.end) = (@now, @now) }
  }

  if not @rules.matching_penalties_cancel { return }
  for home in indexes {
    for visitor in indexes {
      a = @watches[home]
      b = @watches[visitor]
      if a.penalty.side is :home
          and b.penalty.side is :visitors
          and a.penalty.kind == b.penalty.kind
          and a.costs_runner()
          and b.costs_runner() {
        @watches[home].is_cancelled = true
        @watches[visitor].is_cancelled = true
      }
    }
  }
}

// Looks at who is to serve a penalty that has just been called.
fn Timekeeper.check_server(edit self, index: Size) {
  watch = @watches[index]
  mine = watch.penalty
  if mine.served_by is none { return @objections.push(:nobody_serves) }
  if mine.kind is :game_misconduct { return }
  if @nets[Int(mine.side)].goalie == mine.served_by { @objections.push(:goalie_serves) }
  for at, other in copy @watches {
    theirs = other.penalty
    if at == index or not other.is_called { continue }
    if theirs.side != mine.side or theirs.served_by != mine.served_by { continue }
    if theirs.kind is :game_misconduct and other.end != @now { @objections.push(:server_ejected) }
    if not watch.costs_runner() or other.end is not none { continue }
    if mine.offender is none and theirs.offender is none and other.costs_runner() and at < index {
      @watches[index].needs_server = true
    }

    if other.is_running() and not other.costs_runner() { @objections.push(:server_sitting_out) }
    if mine.offender != mine.served_by and mine.offender != theirs.offender {
      @objections.push(:server_standing_in)
    }
  }
}

fn Timekeeper.is_off(self, side: Side, number: Number) -> Bool {
  @watches.any(
    w => w.penalty.side == side
      and w.penalty.served_by == some(number)
      and w.is_called
      and (w.end is none or w.penalty.kind is :game_misconduct)
  )
}

fn Timekeeper.end_pulls(edit self) {
  for edit net in @nets { net.is_empty = false }
}

// `signalled` has the penalties that the referee is about to call.
fn Timekeeper.score(edit self, goal: Goal, signalled: [Size]) {
  for index in 0..@watches.size {
    if @watches[index].costs_runner() and @may_start(index) { @watches[index].start = @now }
  }

  if @is_off(goal.side, goal.scorer) or goal.assists.any(number => @is_off(goal.side, number)) {
    @objections.push(:credit_in_box)
  }

  conceding: Side = if goal.side is :home { :visitors } else { :home }
  floor = (@runners(goal.side), @runners(conceding))
  @floors.push(floor)
  if goal.is_penalty_shot { @end_pulls() }
  @goal_nets.push((@nets[Int(goal.side)], @nets[Int(conceding)]))
  @end_pulls()
  if goal.is_penalty_shot { return }

  var choices = List<(Bool, Int, Size)>()
  for index, w in @watches {
    if w.penalty.side != conceding or w.end is not none { continue }
    if floor.0 > floor.1 and w.is_running() and w.costs_runner() and w.goals_left > 0 {
      choices.push((w.penalty.kind is :major, w.start else panic("it's running"), index))
    }

    // A delayed minor hasn't begun, so it comes after every minor that has.
    if signalled.has(index)
        and w.penalty.is_delayed
        and w.penalty.kind is :minor
        and w.goals_left == 1 {
      choices.push((false, @now + 1, index))
    }
  }

  (_, _, chosen) = choices.min() else return
  edit watch = @watches[chosen]
  watch.goals_left -= 1
  if watch.goals_left == 0 { (watch.end, watch.ended_by) = (@now, @floors.size - 1) }
  if not watch.is_called { (watch.start, watch.is_wiped_out) = (@now, true) }
}

fn Timekeeper.change_goalie(edit self, change: GoalieChange) {
  number = change.goalie else {
    @nets[Int(change.side)].is_empty = true
    return
  }

  if @is_off(change.side, number) {
    is_owing = @watches.any(w => w.is_owed_by(change.side) and w.penalty.served_by == some(number))
    @objections.push(if is_owing { :goes_in_from_box } else { :goes_in_ejected })
  }

  @nets[Int(change.side)] = Net { goalie: number }
}

fn Timekeeper.eject_goalie(edit self, penalty: Penalty) {
  edit net = @nets[Int(penalty.side)]
  if penalty.kind is :game_misconduct and net.goalie == penalty.offender { net.goalie = none }
}

// Looks along the box as the clock starts again, for a player who has gone to the dressing room.
fn Timekeeper.look_for_ejected(edit self) {
  ejections = @watches.filter(w => w.is_called and w.penalty.kind is :game_misconduct)
  for edit watch in @watches {
    is_gone = ejections.any(
      w => watch.is_owed_by(w.penalty.side) and w.penalty.offender == watch.penalty.served_by
    )
    if is_gone and watch.costs_runner() { watch.needs_server = true }
  }
}

fn Timekeeper.tick(edit self) {
  @start_watches()
  @restarts.push(Restart {
    runners: [@runners(:home), @runners(:visitors)],
    nets: @nets,
    watches: @watches,
  })

  @now += 1
  for edit watch in @watches {
    if watch.is_running() {
      watch.left -= 1
      if watch.left == 0 { watch.end = @now }
    }
  }
}

// What the scoreboard shows at each second. It shows two times at the break between periods.
pub fn scoreboard(rules: Rules) -> List<List<ClockTime>> {
  var seconds: List<List<ClockTime>> = [[]]
  for period in 1..=rules.periods + 1 {
    length = if period > rules.periods { rules.overtime_seconds } else { rules.period_seconds }
    for played in 0..=length {
      if played > 0 { seconds.push([]) }
      reading = if rules.clock is :up { played } else { length - played }
      seconds[seconds.size - 1].push(ClockTime { period, reading })
    }
  }

  seconds
}

pub fn keep_time(
  rules: Rules,
  goals: [Goal],
  penalties: [Penalty],
  changes: [GoalieChange] = [],
) -> Timekeeper {
  watches = penalties.map(penalty => match penalty.kind {
    :minor => Stopwatch { penalty, left: rules.minor_seconds, goals_left: rules.goals_to_end_minor }
    :major => Stopwatch { penalty, left: rules.major_seconds, goals_left: rules.goals_to_end_major }
    :misconduct => Stopwatch { penalty, left: rules.misconduct_seconds, goals_left: 0 }
    :game_misconduct => Stopwatch { penalty, left: 0, goals_left: 0 }
  })

  times = goals.map(goal => goal.at)
    + penalties.map(penalty => penalty.at)
    + changes.map(change => change.at)
  has_overtime = times.any(time => time.period > rules.periods)
  seconds_played = rules.periods * rules.period_seconds
    + if has_overtime { rules.overtime_seconds } else { 0 }

  var keeper = Timekeeper { rules, watches }
  for shown in scoreboard(rules) {
    var called = List<Size>()
    for index, penalty in penalties {
      if shown.has(penalty.at) { called.push(index) }
    }

    for goal in goals {
      if shown.has(goal.at) { keeper.score(goal, called) }
    }

    is_buzzer =
      shown.size == 2 or keeper.now == rules.periods * rules.period_seconds + rules.overtime_seconds
    if is_buzzer { keeper.end_pulls() }
    for change in changes {
      if shown.has(change.at) { keeper.change_goalie(change) }
    }

    called.retain(index => not keeper.watches[index].is_wiped_out)
    keeper.call(called)
    keeper.start_watches()
    for index in called { keeper.check_server(index) }
    for index in called { keeper.eject_goalie(penalties[index]) }
    if keeper.now < seconds_played { keeper.look_for_ejected() }
    keeper.tick()
  }

  while keeper.watches.any(watch => watch.end is none) { keeper.tick() }
  keeper
}
