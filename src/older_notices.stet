// An earlier release kept each notice as a job of its own. This moves any that are left to the
// outbox, along with those that it had given up on.
import json { Json }
import server/backend { Tx }
import server/jobs
import server/rules
import ../share/names { reading_key }
import ./notices { About, about_season }
import ./state { database, News, State }

data OlderNotice { news: News, person_id: Text, about_id: Text, title: Text }

OlderNotice is Json {
  is_saved = true
  about_id as "period_id"
}

data OlderNotices {}

OlderNotices is jobs.Queue {
  name = "notices"
  Value = OlderNotice
}

pub fn move_all() {
  database.change(rules.no_caller(), (_, tx) => OlderNotices {}.retry_all_now(edit tx))
  OlderNotices {}.run(
    database,
    :exact,
    _ => {},
    (db, tx, notice, _) => move(edit db, edit tx, notice),
  )
}

fn move(edit db: State, edit tx: Tx, notice: OlderNotice) {
  OlderNotice { news, person_id, about_id, title } = notice
  notices.queue(edit db, edit tx, person_id, About { id: about_id, title }, news)

  // They may already have been told that it's back, which has to be the last thing that they hear.
  if news is :canceled {
    for (id, period) in db.periods.all().to_list() {
      if reading_key(db.title_of(period)) != reading_key(title) { continue }
      notices.queue(edit db, edit tx, person_id, About { id, title: db.title_of(period) }, :listed)
    }
  } else if news is :dissolved {
    for (id, season) in db.seasons.all().to_list() {
      if reading_key(season.name) != reading_key(title) { continue }
      notices.queue(edit db, edit tx, person_id, about_season(id, season), :season_made)
    }
  }
}
