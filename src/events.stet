// A sheet's goals, goalie changes and penalties, as one list of events.
part of sheet

// A goal, a goalie change or a penalty, by its index.
pub type Event = goal(Size) | goalie_change(Size) | penalty(Size)

pub fn Sheet.second_of(self, event: Event) -> Int {
  match event {
    :goal(index) => @timeline.situations[index].second
    :goalie_change(index) => @game.goalie_changes[index].at.second(@game.rules)
    :penalty(index) => @timeline.terms[index].called
  }
}

pub fn Sheet.time_of(self, event: Event) -> ClockTime {
  match event {
    :goal(index) => @game.goals[index].at
    :goalie_change(index) => @game.goalie_changes[index].at
    :penalty(index) => @game.penalties[index].at
  }
}

pub fn Sheet.side_of(self, event: Event) -> Side {
  match event {
    :goal(index) => @game.goals[index].side
    :goalie_change(index) => @game.goalie_changes[index].side
    :penalty(index) => @game.penalties[index].side
  }
}

// Every event, in the order that it happened. At one second, a goal comes first, then goalie
// changes, and then penalties.
pub fn Sheet.events(self) -> List<Event> {
  // The screen and sheet.txt list these, so none may be missing or there twice.
  claim result.size == @game.goals.size + @game.goalie_changes.size + @game.penalties.size
  claim every index in 0..@game.goals.size { result.has(:goal(index)) }
  claim every index in 0..@game.goalie_changes.size { result.has(:goalie_change(index)) }
  claim every index in 0..@game.penalties.size { result.has(:penalty(index)) }

  goals = List.filled_by(@game.goals.size, index => Event.goal(index))
  changes = List.filled_by(@game.goalie_changes.size, index => Event.goalie_change(index))
  penalties = List.filled_by(@game.penalties.size, index => Event.penalty(index))
  (goals + changes + penalties).sorted_by(event => @second_of(event))
}

// The other team's penalty that cancels this one, if any does.
pub fn Sheet.match_of(self, index: Size) -> Size? {
  term = @timeline.terms[index]
  cancelled = List.filled_by(@timeline.terms.size, at => at).filter(at => {
    other = @timeline.terms[at]
    other.is_cancelled and other.called == term.called and other.penalty.kind == term.penalty.kind
  })

  // The first half of these are the home team's, and the second half their matches in turn.
  cancelled[((try cancelled.find(index)) + cancelled.size / 2) % cancelled.size]
}
