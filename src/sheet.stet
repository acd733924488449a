// A game whose entries agree with each other, and all that's worked out from them.
//
// A Sheet never changes. To correct one, edit its `draft()` and make another, which replays
// the game from the opening face-off.
part edits, entry_order, events, marks, refusals, valid_game, proofs/ordering, proofs/short_handed

import ./clock { ClockTime }
import ./game { Game, Goal, GoalieChange, Number, Penalty, Refusal, Side, Team }
import ./names { capitalized, change_name, goal_name, penalty_name }
import ./nets
import ./penalty_box {
  Term, Timeline, costs_runner, during, have_same_server, is_final, is_owed_at, is_running_at,
  is_fair_at, is_timed_right, replay, runners_on, serves_costly_first,
}
import ./rules { Rules }

pub type Sheet {
  pub readonly game: Game,
  entry_order: List<Size>,  // The indexes of the game's penalties, from the first that was entered.
  pub readonly timeline: Timeline,
  marks: List<Bool>,
}
  // **Never stale.** What's shown is the replay of the entries as they now stand.
  claim @timeline == replay(@game.rules, @game.goals, @game.penalties)

  // Penalties that tie are listed as they were entered.
  claim is_entry_order(@entry_order, @game.penalties)
  claim keeps_ties(
    @game.penalties,
    @entry_order.map(index => @game.penalties[index]),
    (a, b) => is_listed_before(@game.rules, a, b),
  )

  // No other order of entry goes with the same draft, so reopening one finds this order again.
  claim sort_penalties(@game.rules, @entry_order.map(index => @game.penalties[index]))
    == SortedPenalties { listed: @game.penalties, entry_order: @entry_order }

  // **No credit in the box.**
  claim every goal in @game.goals {
    every term in @timeline.terms { not credits_player_in_box(@game.rules, goal, term) }
  }

  // A minor that's wiped out keeps nobody out, and is never owed.
  claim every term in @timeline.terms {
    if term.is_wiped_out {
      term.penalty.is_delayed and term.penalty.kind is :minor and term.end == term.called
    }
  }

  // **Somebody serves** each penalty that isn't wiped out.
  claim every term in @timeline.terms { names_its_server(term) }

  // **Who may serve.**
  claim every term in @timeline.terms {
    every other in @timeline.terms { not has_wrong_server(term, other) }
  }

  // **No goalie in the box.**
  claim every term in @timeline.terms { not puts_goalie_off(@game, term) }

  // **Which penalties are marked** "needs a server".
  claim @marks == range_list(0, @timeline.terms.size)
    .map(index => needs_substitute(@game, @timeline.terms, index))

  claim has_possible_entries(@game) and is_in_order(@game)
  claim has_ordered_changes(@game)

  // What the replay promises of its terms, for the claims about the figures that are read off them.
  claim every term in @timeline.terms {
    is_final(term) and term.called >= 0 and is_timed_right(@game.rules, term)
  }
  claim every term in @timeline.terms {
    term.penalty.kind is not :game_misconduct or term.end == term.called
  }
  claim every second: Int {
    second < 0 or is_fair_at(@game.rules, @timeline.terms, during(second))
  }
  claim every term in @timeline.terms { @game.penalties.has(term.penalty) }
  claim serves_costly_first(@timeline.terms)
  claim @timeline.terms.sorted((a, b) => a.called < b.called)

// Puts the entries in order, and fails with a Refusal if they can't all be true.
pub fn Sheet.new(take draft: Game) -> Sheet {
  // **The score.** Each team has a point for each goal that was entered for it, and no others.
  claim if succeeds {
    every side: Side {
      result.game.score(side) == draft.goals.count(goal => goal.side == side)
    }
  }

  // **A valid game is accepted,** as it was entered, and no other is.
  spec ordered = in_order(old draft).game
  claim succeeds
    == (has_possible_entries(ordered)
      and respects_the_box(ordered, replay(ordered.rules, ordered.goals, ordered.penalties).terms))
  claim if succeeds {
    result.game == ordered and has_same_entries(result.game, old draft)
  }

  // **The order of entry** is kept, for the next edit.
  claim if succeeds { result.draft().penalties == (old draft).penalties }

  SortedGame { game, entry_order } = in_order(draft)
  check_entries(game)
  timeline = replay(game.rules, game.goals, game.penalties)
  check_the_box(game, timeline.terms)
  marks = List.filled_by(timeline.terms.size, index => blocks_signing(game, timeline.terms, index))
  Sheet { game, entry_order, timeline, marks }
}

// **Forgotten events.** A sheet's events give that same sheet again, in whatever order they're
// entered, so long as a team's penalties of one kind at one stoppage keep theirs.
pub proof fn forgotten_events_give_same_sheet(sheet: Sheet, draft: Game) {
  require draft == Game {
    ..sheet.game,
    goals: draft.goals,
    penalties: draft.penalties,
    goalie_changes: draft.goalie_changes,
  }

  require is_permutation(draft.goals, sheet.game.goals)
  require is_permutation(draft.goalie_changes, sheet.game.goalie_changes)
  require keeps_ties(
    sheet.game.penalties,
    draft.penalties,
    (a, b) => is_listed_before(draft.rules, a, b),
  )

  claim in_order(draft).game == sheet.game
  claim Sheet.new(draft) == Sheet { ..sheet, entry_order: Sheet.new(draft).entry_order }

  has_one_order(sheet.game, in_order(draft).game, draft)
}

// **A draft opens as it was left,** with its order of entry too.
pub proof fn draft_gives_same_sheet(sheet: Sheet) {
  claim Sheet.new(sheet.draft()) == sheet

  forgotten_events_give_same_sheet(sheet, sheet.draft())
  prove in_order(sheet.draft()).entry_order == sheet.entry_order
}

// **No goalie change alters any penalty's start or release.**
pub proof fn goalies_leave_penalties_alone(sheet: Sheet, other: Sheet) {
  require other.game == Game { ..sheet.game, goalie_changes: other.game.goalie_changes }

  claim other.timeline == sheet.timeline
}

// **A minor that's wiped out** is in no box and costs no runner, in any second. It keeps nobody
// from being credited with any goal, and needs no server.
pub proof fn wiped_out_minor_costs_nothing(sheet: Sheet, index: Size, second: Int, goal: Goal) {
  require index < sheet.timeline.terms.size, sheet.timeline.terms[index].is_wiped_out

  spec term = sheet.timeline.terms[index]
  claim not sheet.unserved_at(term.penalty.side, second).has(term)
  claim not credits_player_in_box(sheet.game.rules, goal, term)
  claim not sheet.blocks_signing(index) and not puts_goalie_off(sheet.game, term)
  claim every other in sheet.timeline.terms {
    not has_wrong_server(term, other) and not has_wrong_server(other, term)
  }
}

pub fn Sheet.blank(rules: Rules) -> Sheet {
  Sheet.new(Game { rules }) catch _ { panic("a game with no entries has nothing to refuse") }
}

// The team's penalties that have time left as the clock starts again at this second.
pub fn Sheet.unserved_at(self, side: Side, second: Int) -> List<Term> {
  claim result == @timeline.terms.filter(
    term => term.penalty.side == side and is_owed_at(term, during(second))
  )

  @timeline.terms.filter(term => term.penalty.side == side and term.called <= second < term.end)
}

// The runners that the penalties leave the team, as the clock starts again at this second.
pub fn Sheet.runners_at(self, side: Side, second: Int) -> Int {
  // It's the same count as that for a goal, and keeps to the league's limits.
  claim result == runners_on(@game.rules, @timeline.terms, side, during(second))
  claim if second >= 0 { @game.rules.fewest_runners <= result <= @game.rules.runners }

  // A team is at full strength exactly when it owes no runner, so the queue never lets one off.
  claim if second >= 0 {
    (result < @game.rules.runners) == owes_runner(@timeline.terms, side, second)
  }

  prove if second >= 0 {
    (runners_on(@game.rules, @timeline.terms, side, during(second)) < @game.rules.runners)
      == owes_runner(@timeline.terms, side, second)
  } by {
    short_while_it_owes(@game.rules, @timeline.terms, side, second)
  }

  @game.rules.runners
    - @unserved_at(side, second).count(term => term.shortens_team() and term.start <= second)
}
