// One person's record, which is for them and for supervisors.
import icons { Icon }
import ../../share/standing { Standing }
import ../../src/records { HolidayRecord, Mark, Record }
import ./labels
import ./layout { Shell }

view MyRecordScreen() at "/record" in Shell {
  live record = await Server.records.mine()

  <RecordSheet title="Your record" record={@record}/>
}

view TheirRecordScreen(id: Text) at "/book/people/{id}" in Shell {
  live record = await Server.records.of_person(id)

  <RecordSheet title="{@record.name}'s record" record={@record}/>
}

view RecordSheet(title: Str, record: Record) {
  <title>"{title} · Whose Turn"</title>
  <hgroup>
    <h1>{title}</h1>
    <p>"A refusal counts for the same holiday only, until that holiday is granted."</p>
  </hgroup>
  if record.holidays.is_empty() {
    <div class="empty">
      <Icon name={icons.history}/>
      <h2>"Nothing to remember yet"</h2>
      <p>"A request is recorded here once its list is confirmed."</p>
    </div>
  }
  <div class="cards">
    for entry in record.holidays key entry.holiday.id { <HolidayCard entry={entry}/> }
  </div>
}

view HolidayCard(entry: HolidayRecord) {
  <div class="card stack record">
    <header>
      <h2>{entry.holiday.name}</h2>
      if entry.refusals > 0 {
        <span class="badge primary">
          "{entry.refusals.with_noun("refusal", "refusals")} to carry over"
        </span>
      } else {
        <span class="badge">"Nothing to carry over"</span>
      }
    </header>
    <ul class="marks">
      for i, mark in entry.marks.reversed() key i {
        standing = standing_of(mark)
        <li>
          if mark.period_id is some(id) {
            <a href="/periods/{id}">"{mark.first_day.year}"</a>
          } else {
            <span>"{mark.first_day.year}"</span>
          }
          <span class="status {labels.tone(standing)}">
            {labels.record_label(standing, mark.taken_by)}
          </span>
          if mark.period_id is none { <small class="muted">"Copied in"</small> }
        </li>
      }
    </ul>
  </div>
}

fn standing_of(mark: Mark) -> Standing {
  status = mark.status else return :set_aside
  if mark.is_spare { :spare(status) } else { :ranked(status) }
}
