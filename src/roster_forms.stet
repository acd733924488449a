// The forms for the teams and their players.
import ./form { Field, Form, mistake }
import ./game { Game, Number, Player, Side }

pub fn names_form(game: Game) -> Form {
  Form {
    title: "Teams",
    fields: [
      Field { question: :home_name, text: game.home.name },
      Field { question: :visitors_name, text: game.visitors.name },
      Field { question: :occasion, text: game.occasion, hint: "optional" },
    ],
  }
}

pub fn enter_names(form: Form, edit game: Game) {
  game.home.name = form.name(:home_name)
  game.visitors.name = form.name(:visitors_name)
  game.occasion = form.line(:occasion)
  if game.home.name == game.visitors.name {
    fail mistake(:visitors_name, "the teams need different names")
  }
}

// `index` is none for a new player.
pub fn player_form(game: Game, side: Side, index: Size?) -> Form {
  team = game.team(side)
  (title, number, name) = match index {
    some(at) =>
      ("Change a player of {team.name}", "{team.players[at].number}", "{team.players[at].name}")
    none => ("Add a player to {team.name}", Text(), Text())
  }

  Form {
    title,
    fields: [Field { question: :number, text: number }, Field { question: :name, text: name }],
  }
}

// Returns the player's number.
pub fn enter_player(form: Form, edit game: Game, side: Side, index: Size?) -> Number {
  player = Player { number: form.sweater(:number), name: form.name(:name) }
  match index {
    some(at) => game.replace_player(side, at, player)
    none => game.team(side).players.push(player)
  }

  player.number
}
