// The news that's waiting to be mailed to each person.
part of state

pub type News =
  | listed
  | rescheduled
  | canceled
  | decided
  | season_made
  | new_limit
  | dissolved
  | season_decided

pub News is Json

pub fn News.is_an_ending(self) -> Bool { self is :canceled | :dissolved }

// `about_id` is the period's id or the season's. A later notice has a greater `id`.
pub data Notice { id: Text, news: News, about_id: Text, title: Text }

fn Notice.key_for(self, person_id: Str) -> (Text, Text, Text) {
  (Text(person_id), @about_id, Text(@news.name))
}

// This replaces the same news if that's still waiting, since the two mails would read alike.
pub fn State.add_notice(edit self, person_id: Str, notice: Notice) {
  @outbox.put(notice.key_for(person_id), notice)
}

// Leaves any notice that has replaced this one, since its mail may say something else.
pub fn State.remove_notice(edit self, person_id: Str, notice: Notice) {
  key = notice.key_for(person_id)
  if @outbox.get(key) == notice { @outbox.remove(key) }
}

// Gives them in the order to mail them. An ending may have been overtaken, and all other mail says
// how things stand as it's sent. So the endings go first.
pub fn State.notices_for(self, person_id: Str) -> List<Notice> {
  @outbox.all().under(person_id).values().sorted_by(it => (not it.news.is_an_ending(), it.id[..]))
}

pub fn State.has_unsent_ending(self, person_id: Str, title: Str) -> Bool {
  @outbox.all().under(person_id).values().any(it => {
    it.news.is_an_ending() and reading_key(it.title) == reading_key(title)
  })
}
