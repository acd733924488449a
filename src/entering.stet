// What entering each form does, and deleting what was entered.
part of app

// A refusal, with the penalty that was in the form.
data RefusedPenalty { penalty: Penalty, refusal: Refusal }

// Enters the open form. If a form is open afterward, returns the field to go to.
pub fn App.submit(edit self) -> Question? {
  dialog = try @dialog.take()
  @enter(dialog.purpose, dialog.form) catch e {
    (mistake, offer): (Mistake, MatchOffer?) = match e {
      Mistake(mistake) => (mistake, none)
      Refusal(refusal) => (dialog.form.refused(refusal), none)
      RefusedPenalty(refused) => (
        event_forms.refused_penalty(dialog.form, refused.penalty, refused.refusal),
        dialog.match_offer(refused),
      )
    }

    @dialog = Dialog { ..dialog, problem: mistake.message, offer }
    return mistake.question
  }

  @dialog.map(next => next.form.fields[0].question)
}

// Fails, and changes nothing, if the form can't be read or the game can't have gone that way.
fn App.enter(edit self, purpose: Purpose, form: Form) {
  match purpose {
    :signature(side) => @sign(side, form.name(:coach))
    :rules => @enter_rules(form)
    :names => @enter_names(form)
    :player(side, index) => @enter_player(form, side, index)
    :goal(index) => @enter_goal(form, index)
    :goalie_change(index) => @enter_goalie_change(form, index)
    :penalty(index) => @enter_penalties([event_forms.read_penalty(form, @sheet.game)], index)
    :match_for(first) => @enter_penalties([first, event_forms.read_match(form, first)], none)
    :pair_deletion(index, other) => if form.is_yes(:delete_both) { @remove_pair(index, other) }
  }
}

fn App.enter_rules(edit self, form: Form) {
  @change_to(Sheet(Game { ..@sheet.draft(), rules: rules_form.read_rules(form) }))
}

fn App.enter_names(edit self, form: Form) {
  var draft = @sheet.draft()
  roster_forms.enter_names(form, edit draft)
  @change_to(Sheet(draft))
}

fn App.enter_player(edit self, form: Form, side: Side, index: Size?) {
  var draft = @sheet.draft()
  number = roster_forms.enter_player(form, edit draft, side, index)
  @change_to(Sheet(draft))
  @roster_rows[Int(side)] = @sheet.game.team(side).players
      .find_where(player => player.number == number)
    else panic("the player was just entered")

  // A roster is entered in one go.
  if index is none { @open(:player(side, none)) }
}

fn App.enter_goal(edit self, form: Form, index: Size?) {
  @accept(@sheet.with_goal(event_forms.read_goal(form, @sheet.game), index))
}

fn App.enter_goalie_change(edit self, form: Form, index: Size?) {
  @accept(@sheet.with_goalie_change(event_forms.read_goalie_change(form, @sheet.game), index))
}

// This takes one penalty or a pair. The last is the one that's in the form.
fn App.enter_penalties(edit self, given: [Penalty], replacing: Size?) {
  edited = @sheet.with_penalties(given, replacing) catch refusal {
    fail RefusedPenalty { penalty: given[given.size - 1], refusal }
  }

  @accept(edited)
}

// Takes the sheet, and selects its event. If that isn't the latest, says so, since it may mean a
// wrong period.
fn App.accept(edit self, take edited: Edited) {
  Edited { sheet, event } = take edited
  @change_to(sheet)
  events = @sheet.events()
  @event_row = events.find(event) else panic("the event is on the sheet")
  later = events.count(other => @sheet.second_of(other) > @sheet.second_of(event))
  if later > 0 {
    @report(
      "That comes before {later.with_noun("other event", "other events")}, so the sheet was worked out again."
    )
  }
}

pub fn App.remove_event(edit self, event: Event) {
  time = @sheet.time_of(event).text(@sheet.game.rules)
  next = @sheet.without(event) catch refusal {
    if @offer_pair_deletion(event, refusal) { return }
    return @refuse("Not deleted, because then: {refusal.message}")
  }

  @change_to(next)
  @report("Deleted the event at {time}. Press u to undo.")
}

pub fn App.remove_player(edit self, side: Side, index: Size) {
  var draft = @sheet.draft()
  player = draft.team(side).players.remove(index)
  @change_to(Sheet(draft)) catch refusal { return @refuse(refusal.message) }
  @report("Removed #{player.number} {player.name}. Press u to undo.")
}
