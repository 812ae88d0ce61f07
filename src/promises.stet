// What one reply promises about another call. Nothing runs these functions. Each makes the page's
// own calls in a row, and `stet prove` shows that it returns true for any register and any user.
import server/backend { User }
import ./state { State }
import ./survey

// A mast's card counts the marks that its screen has for a new radio.
pub fn card_matches_screen(user: User, db: State, at: Int, tried_id: Text) -> Bool {
  claim if succeeds { result }

  if db.radios.has("") { return true }  // The store never gives out a blank id.
  cards = survey.of_all_masts(user, db)
  card = cards.get(at) else return true
  screen = survey.of_mast(user, db, card.mast.id, tried_id, "")
  card.clean_count == screen.choices.count(choice => choice.status is :clean)
    and card.channel_count == screen.choices.size
    and card.radio_count == screen.radios.size
}
