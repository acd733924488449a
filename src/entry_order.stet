// A sheet lists its penalties by time, and also keeps the order in which they were entered. That
// decides between those that an edit brings to one stoppage.
//
// A penalty's `index` is where the sheet lists it, and its `place` is in the order of entry. Only
// this file deals in places, so the rest of the program can't take one for the other.
part of sheet

// The game with its penalties in the order of entry, as draft.json holds it.
pub fn Sheet.draft(self) -> Game {
  Game { ..@game, penalties: @entry_order.map(index => @game.penalties[index]) }
}

pub fn Sheet.has_same_draft(self, other: Sheet) -> Bool {
  claim result == (@draft() == other.draft())

  @game == other.game and @entry_order == other.entry_order
}

// The sheet with these penalties entered last, or else in the place of the one at `replacing`. The
// result's event is the last of them.
pub fn Sheet.with_penalties(self, given: [Penalty], replacing: Size?) -> Edited {
  require not given.is_empty()

  claim if succeeds {
    result.event is :penalty(index) and result.sheet.game.penalties.get(index) == given.last()
  }

  var draft = @draft(), place = draft.penalties.size
  if replacing is some(index) {
    place = @place_of(index)
    _ = draft.penalties.remove(place)
  }

  for offset, penalty in given { draft.penalties.insert(place + offset, penalty) }
  sheet = Sheet.new(draft)
  listed = sheet.entry_order[place + given.size - 1]
  Edited { sheet, event: :penalty(listed) }
}

fn Sheet.place_of(self, index: Size) -> Size {
  claim result < @entry_order.size and @entry_order[result] == index

  @entry_order.find(index) else panic("each of the sheet's penalties was entered")
}

pub fn Sheet.without_penalties(self, indexes: [Size]) -> Sheet {
  kept = @entry_order.filter(index => not indexes.has(index))
  Sheet.new(Game { ..@game, penalties: kept.map(index => @game.penalties[index]) })
}

data SortedGame { game: Game, entry_order: List<Size> }

fn in_order(take game: Game) -> SortedGame {
  claim has_same_entries(result.game, old game) and is_in_order(result.game)
  claim sort_penalties((old game).rules, (old game).penalties)
    == SortedPenalties { listed: result.game.penalties, entry_order: result.entry_order }

  rules = game.rules
  game.home.players.sort_by(player => player.number)
  game.visitors.players.sort_by(player => player.number)
  game.goals.sort_by(goal => goal.at.second(rules))
  game.goalie_changes.sort_by(change => (change.at.second(rules), Int(change.side)))
  SortedPenalties { listed, entry_order } = sort_penalties(rules, game.penalties)
  game.penalties = listed
  SortedGame { game, entry_order }
}

data SortedPenalties { listed: List<Penalty>, entry_order: List<Size> }

// Only a team's penalties of one kind at one stoppage stay in the order that they were entered.
fn sort_penalties(rules: Rules, drafted: [Penalty]) -> SortedPenalties {
  claim result.listed.sorted((a, b) => is_listed_before(rules, a, b))
  claim keeps_ties(result.listed, drafted, (a, b) => is_listed_before(rules, a, b))
  claim is_entry_order(result.entry_order, result.listed)
  claim result.entry_order.map(index => result.listed[index]) == drafted

  places = sorted_places(rules, drafted)
  listed = places.map(place => drafted[place])
  proof keeps_ties_by_indexes(listed, drafted, places, (a, b) => is_listed_before(rules, a, b))
  SortedPenalties { listed, entry_order: inverted(places) }
}

// The place of each penalty that a sheet lists, from the first.
fn sorted_places(rules: Rules, drafted: [Penalty]) -> List<Size> {
  claim has_each_once(result, drafted.size)
  claim every j, later in result {
    every i in 0..j {
      (a, b) = (drafted[result[i]], drafted[later])
      is_listed_before(rules, a, b) or (not is_listed_before(rules, b, a) and result[i] < later)
    }
  }

  List.filled_by(drafted.size, place => Size(place)).sorted_by(place => {
    penalty = drafted[place]
    (penalty.at.second(rules), Int(penalty.kind), Int(penalty.side), place)
  })
}

// Turns the place for each index into the index for each place.
fn inverted(places: [Size]) -> List<Size> {
  proved require has_each_once(places, places.size)

  claim result.size == places.size
  claim every place, index in result { index < places.size and places[index] == place }

  var indexes = List.filled(places.size, Size(0))
  for index, place in places { indexes[place] = index }

  indexes
}
