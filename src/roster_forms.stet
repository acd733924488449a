// The forms for the teams and their players.
import ./form { Field, Form, Question, mistake }
import ./game { Game, Number, Player, Side }

pub fn names_form(game: Game) -> Form {
  Form {
    title: "Teams",
    fields: [
      name_field(game, :home, :home_name),
      name_field(game, :visitors, :visitors_name),
      Field { question: :occasion, text: game.occasion, hint: "optional" },
    ],
  }
}

// A team is called Home or Visitors until it's named.
fn is_named(game: Game, side: Side) -> Bool { game.team(side).name != Game {}.team(side).name }

fn name_field(game: Game, side: Side, question: Question) -> Field {
  name = game.team(side).name
  if is_named(game, side) { Field { question, text: name } } else { Field { question, hint: name } }
}

fn enter_name(form: Form, edit game: Game, side: Side, question: Question) {
  if form.text(question).is_empty() and not is_named(game, side) { return }
  game.team(side).name = form.name(question)
}

pub fn enter_names(form: Form, edit game: Game) {
  enter_name(form, edit game, :home, :home_name)
  enter_name(form, edit game, :visitors, :visitors_name)
  game.occasion = form.line(:occasion)
  if game.home.name == game.visitors.name {
    fail mistake(:visitors_name, "the teams need different names")
  }
}

// `index` is none for a new player.
pub fn player_form(game: Game, side: Side, index: Size?) -> Form {
  team = game.team(side)
  (title, number, name) = match index {
    some(at) =>
      ("Change a player of {team.name}", "{team.players[at].number}", "{team.players[at].name}")
    none => ("Add a player to {team.name}", Text(), Text())
  }

  Form {
    title,
    fields: [Field { question: :number, text: number }, Field { question: :name, text: name }],
  }
}

// Returns the player's number.
pub fn enter_player(form: Form, edit game: Game, side: Side, index: Size?) -> Number {
  player = Player { number: form.sweater(:number), name: form.name(:name) }
  match index {
    some(at) => game.replace_player(side, at, player)
    none => game.team(side).players.push(player)
  }

  player.number
}
