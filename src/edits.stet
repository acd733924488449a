// The sheet that comes of entering, correcting or deleting an event. Each of these fails with a
// Refusal if the game can't have gone that way. The edits of penalties are in entry_order.stet.
part of sheet

// A new sheet, and the event on it that was entered or corrected.
pub data Edited { sheet: Sheet, event: Event }

pub fn Sheet.with_goal(self, goal: Goal, replacing: Size?) -> Edited {
  var draft = @draft()
  if replacing is some(index) { draft.goals[index] = goal } else { draft.goals.push(goal) }
  sheet = Sheet.new(draft)
  listed = sheet.game.goals.find(goal) else panic("the goal was just entered")
  Edited { sheet, event: :goal(listed) }
}

pub fn Sheet.with_goalie_change(self, change: GoalieChange, replacing: Size?) -> Edited {
  var draft = @draft()

  // It goes last even if it was edited, so that a clash in a break names the other change.
  if replacing is some(index) { _ = draft.goalie_changes.remove(index) }
  draft.goalie_changes.push(change)
  sheet = Sheet.new(draft)
  listed = sheet.game.goalie_changes.find(change) else panic("the change was just entered")
  Edited { sheet, event: :goalie_change(listed) }
}

pub fn Sheet.without(self, event: Event) -> Sheet {
  match event {
    :goal(index) => {
      var draft = @draft()
      _ = draft.goals.remove(index)
      Sheet.new(draft)
    }
    :goalie_change(index) => {
      var draft = @draft()
      _ = draft.goalie_changes.remove(index)
      Sheet.new(draft)
    }
    :penalty(index) => @without_penalties([index])
  }
}
