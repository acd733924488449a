// Matching penalties may be possible only together. So where one alone is refused, the scorer is
// offered the same change to both.
part of app

// The offer to go on from `first` to its match. It holds while the form is as it was when refused.
pub data MatchOffer { first: Penalty, form: Form }

// A new minor or major that was refused because of another event may yet be accepted with a match.
fn Dialog.match_offer(self, refused: RefusedPenalty) -> MatchOffer? {
  first = refused.penalty
  is_own_fault = refused.refusal.cause is :entry or refused.refusal.cause == :unnamed_server(first)
  if @purpose is not :penalty(none) or not first.kind.shortens_team or is_own_fault { return none }
  MatchOffer { first, form: @form }
}

// The penalty in the form, while the scorer may go on to its match.
pub fn Dialog.first_of_pair(self) -> Penalty? {
  offer = try @offer
  if offer.form == @form { offer.first } else { none }
}

// Asks whether to delete an event together with the penalty that cancels it. Returns false if
// there's none, or if that would be refused too.
fn App.offer_pair_deletion(edit self, event: Event, refusal: Refusal) -> Bool {
  :penalty(index) = event else return false
  other = @sheet.match_of(index) else return false
  _ = @sheet.without_penalties([index, other]) catch _ { return false }
  @open(:pair_deletion(index, other), "Not deleted alone, because then: {refusal.message}")
  true
}

fn App.remove_pair(edit self, index: Size, other: Size) {
  time = @sheet.time_of(:penalty(index)).text(@sheet.game.rules)
  @change_to(@sheet.without_penalties([index, other]))
  @report("Deleted both penalties at {time}. Press u to undo.")
}
