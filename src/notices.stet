// Queues the news of a period or a season. A notice is put in someone's outbox by the change that
// causes it, so a crash can't lose it. deliveries.stet sends it, in the words of letters.stet.
import server/backend { Tx }
import ./deliveries
import ./state { News, Notice, Season, State }

// The period or the season that some news is about.
pub data About { id: Text, title: Text }

pub fn about_period(db: State, id: Str) -> About { About { id, title: db.title_of(db.period(id)) } }
pub fn about_season(id: Str, season: Season) -> About { About { id, title: season.name } }

// Queues it even for whoever made the change.
pub fn queue(edit db: State, edit tx: Tx, person_id: Str, about: About, news: News) {
  db.add_notice(person_id, Notice { id: tx.new_id(), news, about_id: about.id, title: about.title })
  deliveries.start_for(edit tx, person_id)
}

// Queues it for each of them who doesn't already know.
pub fn queue_unless_known(
  edit db: State,
  edit tx: Tx,
  person_ids: [Text],
  about: About,
  news: News,
) {
  for person_id in person_ids {
    if not already_knows(db, tx, person_id, about) {
      queue(edit db, edit tx, person_id, about, news)
    }
  }
}

// Whoever made the change knows of it, unless their last mail is going to be a late one which says
// that it has ended.
fn already_knows(db: State, tx: Tx, person_id: Str, about: About) -> Bool {
  person_id == tx.user_id and not db.has_unsent_ending(person_id, about.title)
}
