// The forms for a goal, a penalty and a goalie change.
import ./clock { ClockTime }
import ./form { Choice, Field, Form, Mistake, Question, mistake, yes_or_no }
import ./game { Game, Goal, GoalieChange, Number, Penalty, Refusal, Side }
import ./names { penalty_name }
import ./rules { Kind }

const kind_keys: [(Kind, Char); 4] = [
  (:minor, 'm'),
  (:major, 'j'),
  (:misconduct, 'c'),
  (:game_misconduct, 'g'),
]

// What's typed in place of a player's number for a bench penalty.
const bench = "b"

// What's typed in place of a goalie's number to empty the net.
const empty = "e"

// `index` is none for a new goal.
pub fn goal_form(game: Game, index: Size?) -> Form {
  goal = index.map(at => game.goals[at])
  assists: List<Number> = copy goal?.assists else []
  var fields = when_and_who(game, goal?.at, goal?.side)
  fields.append([
    number_field(:scorer, goal?.scorer, "number"),
    number_field(:first_assist, assists.get(0), "none"),
    number_field(:second_assist, assists.get(1), "none"),
    yes_or_no(:penalty_shot, goal?.is_penalty_shot else false),
  ])

  Form { title: if index is none { "Goal" } else { "Change a goal" }, fields }
}

pub fn read_goal(form: Form, game: Game) -> Goal {
  at = read_time(form, game)
  side = read_side(form)
  scorer = form.sweater(:scorer)
  assists = [form.optional_sweater(:first_assist), form.optional_sweater(:second_assist)]
  Goal {
    at,
    side,
    scorer,
    assists: assists.filter_map(number => number),
    is_penalty_shot: form.is_yes(:penalty_shot),
  }
}

// `index` is none for a new penalty, whose time may already be known.
pub fn penalty_form(game: Game, index: Size?, time: ClockTime? = none) -> Form {
  penalty = index.map(at => game.penalties[at])
  var offender = number_field(:offender, penalty?.offender, "number, or {bench} for the bench")
  var stand_in: Number? = none
  if penalty is some(given) {
    if given.offender is none { offender.text = bench }
    if given.offender != given.served_by { stand_in = given.served_by }
  }

  var fields = when_and_who(game, penalty?.at else time, penalty?.side)
  fields.append([
    offender,
    Field {
      question: :kind,
      choices: kind_keys.map(((kind, key)) => Choice { key, title: kind.title }),
      chosen: kind_keys.find_where(((kind, _)) => kind == (penalty?.kind else :minor)),
    },
    Field { question: :offence, text: penalty?.offence else "", hint: "optional" },
    number_field(:served_by, stand_in, "the same player"),
    yes_or_no(:delayed, penalty?.is_delayed else false),
  ])

  Form { title: if index is none { "Penalty" } else { "Change a penalty" }, fields }
}

pub fn read_penalty(form: Form, game: Game) -> Penalty {
  at = read_time(form, game)
  side = read_side(form)
  (kind, _) = kind_keys[form.choice(:kind)]
  read_penalty_of(form, at, side, kind)
}

// Sends the scorer to "Served by" for a penalty that names no server, or that puts a goalie off.
pub fn refused_penalty(form: Form, penalty: Penalty, refusal: Refusal) -> Mistake {
  match refusal.cause {
    :unnamed_server(unserved) if unserved == penalty =>
      mistake(:served_by, "type a number, since a player serves a bench penalty")
    :goalie_off => Mistake { question: :served_by, message: refusal.message }
    :entry | :player_off | :unnamed_server(_) => form.refused(refusal)
  }
}

// The form for the other team's penalty that matches this one, which hasn't been entered yet.
pub fn match_form(game: Game, first: Penalty) -> Form {
  team = game.team(first.side.other()).name
  Form {
    title: "Matching {first.kind.noun()} at {first.at.text(game.rules)} for {team}",
    note: "It's entered together with {penalty_name(game, first, :offender)}. Esc enters neither.",
    fields: penalty_form(game, none).fields
      .filter(field => field.question is not (:period | :reading | :team | :kind)),
  }
}

pub fn read_match(form: Form, first: Penalty) -> Penalty {
  read_penalty_of(form, first.at, first.side.other(), first.kind)
}

// Asks whether a cancelled penalty should be deleted together with `other`, which is its match.
pub fn pair_deletion_form(game: Game, other: Penalty) -> Form {
  Form {
    title: "Delete the matching {other.kind.noun()}s at {other.at.text(game.rules)}",
    note: "Its match is {penalty_name(game, other, :offender)}.",
    fields: [yes_or_no(:delete_both, false)],
  }
}

fn read_penalty_of(form: Form, at: ClockTime, side: Side, kind: Kind) -> Penalty {
  offender = if form.text(:offender).equals_no_case_ascii(bench) {
    none
  } else {
    some(form.sweater(:offender))
  }

  offence = form.line(:offence)
  served_by = form.optional_sweater(:served_by) else offender
  Penalty { at, side, offender, served_by, kind, offence, is_delayed: form.is_yes(:delayed) }
}

// `index` is none for a new change.
pub fn goalie_form(game: Game, index: Size?) -> Form {
  change = index.map(at => game.goalie_changes[at])
  var goalie = number_field(:goalie, change?.goalie, "who goes in, or {empty} to empty the net")
  if change is some(given) and given.goalie is none { goalie.text = empty }
  Form {
    title: if index is none { "Goalie change" } else { "Correct a goalie change" },
    fields: when_and_who(game, change?.at, change?.side) + [goalie],
  }
}

pub fn read_goalie_change(form: Form, game: Game) -> GoalieChange {
  at = read_time(form, game)
  side = read_side(form)
  if form.text(:goalie).equals_no_case_ascii(empty) {
    return GoalieChange { at, side, goalie: none }
  }

  number = form.sweater(:goalie) catch _ {
    fail mistake(:goalie, "type a number from 0 to 99, or {empty} to empty the net")
  }

  GoalieChange { at, side, goalie: number }
}

// Who wears the number that's been typed in this field, so that the scorer can catch a slip. `team`
// is none if the form asks for it.
pub fn player_named(form: Form, question: Question, game: Game, team: Side?) -> Text? {
  if question is not (:scorer | :first_assist | :second_assist | :offender | :served_by | :goalie) {
    return none
  }

  (side, number) = (team else read_side(form), form.sweater(question)) catch _ { return none }
  game.team(side).player(number)?.name else "not on the roster"
}

fn number_field(question: Question, number: Number?, hint: Str) -> Field {
  Field { question, text: number.map(worn => "{worn}") else "", hint }
}

// A new event has no team until one is chosen, since both teams may have the same numbers.
fn when_and_who(game: Game, time: ClockTime?, side: Side?) -> List<Field> {
  [
    Field {
      question: :period,
      text: time.map(known => clock.period_name(game.rules, known.period)) else "",
      hint: "{clock.period_name(game.rules, game.latest_period())}, unless you type another",
    },
    Field {
      question: :reading,
      text: time.map(known => clock.minutes_text(known.reading)) else "",
      hint: "as on the scoreboard, such as 12:34 or 1234",
    },
    Field {
      question: :team,
      choices: [
        Choice { key: 'h', title: game.home.name },
        Choice { key: 'v', title: game.visitors.name },
      ],
      chosen: side.map(known => Int(known)),
    },
  ]
}

fn read_time(form: Form, game: Game) -> ClockTime {
  period = if form.text(:period).is_empty() {
    game.latest_period()
  } else {
    clock.parse_period(game.rules, form.text(:period))
      else fail mistake(:period, "type 1 to {game.rules.periods}, OT, OT2 and so on")
  }

  reading = clock.parse_reading(form.text(:reading))
    else fail mistake(:reading, "type minutes and seconds, such as 12:34 or 1234")
  ClockTime { period, reading }
}

fn read_side(form: Form) -> Side { Side.all[form.choice(:team)] }
