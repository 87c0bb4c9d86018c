// The rules for the years that are copied in, and for their log.
part of state

fn check_earlier_year_rules(before: State, after: State, edit tx: saved_state.Tx) {
  kept_past = tx.keeps_rule(
    "a year that hasn't come can't be copied in",
    after.copied.all_changes(
      before.copied,
      ((_, year), old_row, _) => old_row is not none or year <= time.date(tx.now).year,
    ),
  )
  proved require kept_past

  kept_sequence = tx.keeps_rule(
    "an unconfirmed period never comes before a copied year of its holiday",
    keeps_copied_years_first(before, after),
  )
  proved require kept_sequence

  kept_each_change_logged =
    tx.keeps_rule("each change to an earlier year is logged", logs_each_year_change(before, after))
  proved require kept_each_change_logged

  kept_log_true = tx.keeps_rule(
    "the earlier years' log says who changed what and when, and is never altered",
    after.year_changes.all_changes(before.year_changes, (_, old_row, new_row) => {
      old_row is none and is_true_entry(new_row, tx.user_id, tx.now, before, after)
    }),
  )
  proved require kept_log_true
}

// Otherwise it would be ranked by what came after it. This isn't among the invariants, since a book
// from an earlier release may break it, and still has to start.
fn keeps_copied_years_first(before: State, after: State) -> Bool {
  after.periods.all_changes(before.periods, (id, _, _) => {
    after.copied_years()
      .all(((holiday_id, year)) => not after.is_unconfirmed_before(id, holiday_id, year))
  })
    and after.copied.all_changes(before.copied, ((holiday_id, year), old_row, _) => {
      old_row is not none
        or after.periods.all()
          .keys()
          .all(id => not after.is_unconfirmed_before(id, holiday_id, year))
    })
}

fn logs_each_year_change(before: State, after: State) -> Bool {
  after.copied.all_changes(before.copied, ((holiday_id, year), _, _) => {
    after.has_logged_since(before, holiday_id, year)
  })
}

fn State.has_logged_since(self, earlier: State, holiday_id: Str, year: Int) -> Bool {
  @year_changes.all().keys().any(id => {
    not earlier.year_changes.has(id)
      and @year_change(id) is some(change)
      and change.holiday_id == holiday_id
      and change.year == year
  })
}

fn is_true_entry(
  row: Private<YearChange>?,
  user_id: Str,
  now: Moment,
  before: State,
  after: State,
) -> Bool {
  change = year_change_in(row) else return false
  change.by_id == user_id
    and change.at == now
    and change.before == before.copied_result(change.holiday_id, change.year)
    and change.after == after.copied_result(change.holiday_id, change.year)
}
