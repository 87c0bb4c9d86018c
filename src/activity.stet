// What has been done to a confirmed list, and by whom.
import server/backend { User }
import ./access
import ./state { Event, State }

pub data Happening { at: Moment, text: Text }

// Gives the earliest first.
export query list(user: User, db: State, id: Text) -> List<Happening> {
  access.events(db, user, id).map(event => Happening { at: event.at, text: describe(db, event) })
}

fn describe(db: State, event: Event) -> Text {
  actor = db.name_of(event.by_id)
  match event.what {
    :confirmed => "{actor} confirmed the list."
    :added_place => "{actor} added a place."
    :got_place(id) => "A place went to {db.name_of(id)}."
    :gave_back(id) if id == event.by_id => "{actor} gave their place back."
    :gave_back(id) => "{actor} gave back {db.name_of(id)}'s place."
    :stopped_waiting(id) if id == event.by_id => "{actor} left the waiting list."
    :stopped_waiting(id) => "{actor} took {db.name_of(id)} off the waiting list."
    :got_offer(id) => "A place was offered to {db.name_of(id)}."
    :accepted_offer(_) => "{actor} accepted the offer."
    :gave_up_offer(id) if id == event.by_id => "{actor} gave up their offer."
    :gave_up_offer(id) => "{actor} gave up {db.name_of(id)}'s offer."
    :took_spare(_) => "{actor} took a spare place."
  }
}
