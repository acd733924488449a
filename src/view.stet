// What the screen shows, and what each key does.
import extra/term_ui as ui
import extra/tui { Run, Style }
import ./app { App, Page }
import ./form_view
import ./game { Side }
import ./game_view
import ./review_view
import ./wording

const muted = Style { dim: true }
const alarm = Style { color: :red, bold: true }

pub fn show(edit state: App) {
  // A notice stays until the next key.
  ui.intercept_keys(_ => {
    state.notice = none
    false
  })

  header(edit state)
  if state.disk_problem is some(problem) { ui.text(problem, style: alarm) }
  match state.page {
    :rosters => rosters_page(edit state)
    :game => game_view.show(edit state)
    :rules => rules_page(edit state)
    :review => review_view.show(edit state)
  }

  if ui.is_pressed(:char('u'), help: "undo") { state.undo() }
  if ui.is_pressed(:char('q'), help: "quit") { ui.quit() }
  match state.notice {
    some(:done(message)) => ui.text(message, style: Style { color: :green })
    some(:refused(message)) => ui.text(message, style: alarm)
    none => {}
  }

  ui.key_help()
  form_view.show(edit state)
}

fn header(edit state: App) {
  ui.with_size(height: :fixed(1), (width, _) => {
    score = wording.score_line(state.sheet.game, name_width: width / 2 - " 100,".size)
    ui.label(score, style: Style { bold: true }, align: :center)
  })

  ui.row(
    () => for page in Page.all {
      ui.label(" {page.key} {page.title} ", style: Style { reverse: page == state.page })
      if ui.is_pressed(:char(page.key)) { state.page = page }
    }
  )
}

fn rosters_page(edit state: App) {
  ui.row(() => for side in Side.all { roster_panel(edit state, side) })
  if ui.is_pressed(:left) { ui.focus(Side.home.name) }
  if ui.is_pressed(:right) { ui.focus(Side.visitors.name) }
  if ui.is_pressed(:char('n'), help: "team names") { state.open(:names) }
}

fn roster_panel(edit state: App, side: Side) {
  ui.panel(wording.team_title(state.sheet.game, side), width: :fill, () => {
    players = state.sheet.game.team(side).players
    count = players.size
    row = ui.list(side.name, count + 1, state.roster_rows[Int(side)], index => {
      player = players.get(index) else return ui.label("    Add a player…", style: muted)
      ui.label("{"{player.number}".pad_start(2)}  {player.name}")
    })

    state.roster_rows[Int(side)] = row
    index = if row < count { some(row) } else { none }
    if ui.is_pressed(:char('a'), help: "add") { state.open(:player(side, none)) }
    if ui.is_pressed(:enter, help: "edit") { state.open(:player(side, index)) }
    if row < count and ui.is_pressed(:char('d'), help: "delete") { state.remove_player(side, row) }
    if ui.is_pressed(:tab, help: "other team") { ui.focus(side.other().name) }
  })
}

fn rules_page(edit state: App) {
  rules = state.sheet.game.rules
  ui.panel("Rules for this game", height: :fill, () => {
    for (name, setting) in wording.rule_lines(rules) { ui.label("{name.pad_end(20)}{setting}") }

    ui.label("")
    if rules == state.league_rules {
      ui.text("These are the league's rules, which each new game starts with.", style: muted)
    } else {
      ui.text(
        "These differ from the league's rules. Press l to start new games with them.",
        style: Style { color: :yellow },
      )
    }
  })

  if ui.is_pressed(:enter, help: "edit") { state.open(:rules) }
  if ui.is_pressed(:char('l'), help: "keep for the league") { state.keep_rules_for_league() }
}
