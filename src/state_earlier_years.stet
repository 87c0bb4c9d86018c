// The years that were copied in, and the log of the changes to them.
part of state

pub fn State.copied_years(self) -> List<(Text, Int)> { @copied.all().keys() }

pub fn State.is_copied(self, holiday_id: Str, year: Int) -> Bool { @copied.has((holiday_id, year)) }

pub fn State.copied_result(self, holiday_id: Str, year: Int) -> CopiedResult? {
  copied_in(@copied.get((holiday_id, year)))
}

fn copied_in(row: Private<CopiedResult>?) -> CopiedResult? { opened(try row) }

// Adds or corrects a year, or removes it if `copied` is none, and logs that.
pub fn State.set_copied_result(
  edit self,
  edit tx: saved_state.Tx,
  holiday_id: Str,
  year: Int,
  copied: CopiedResult?,
) {
  claim @has_logged_since(old self, holiday_id, year)

  id = tx.new_id()
  @year_changes.insert(id, Private(team, YearChange {
    at: tx.now,
    by_id: tx.user_id,
    holiday_id,
    year,
    before: @copied_result(holiday_id, year),
    after: copied,
  }))

  if copied is some(row) {
    @copied.put((holiday_id, year), Private(team, row))
  } else {
    @copied.remove((holiday_id, year))
  }

  prove @year_changes.all().keys().has(id)
}

// Gives the newest first.
pub fn State.year_change_ids(self) -> List<Text> { @year_changes.all().reversed().keys() }

pub fn State.year_change(self, id: Str) -> YearChange? { year_change_in(@year_changes.get(id)) }

fn year_change_in(row: Private<YearChange>?) -> YearChange? { opened(try row) }
