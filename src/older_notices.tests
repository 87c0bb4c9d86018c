import server/saved_state
import server/scenarios { checkpoint, start, wait }
import ./main { play_with }
import ./scenes { first_supervisor, id_of, invited, list_period, make_season, subjects }

with scenarios

fn main_after_older_release() -> u8 {
  if Env.get("LEFT_FOR") is some(person_id) {
    leave_endings(person_id) catch _ { panic("the jobs couldn't be saved") }
  }

  main.main()
}

fn leave_endings(person_id: Str) {
  with saved_state.Store = database.open(state.store_options) {
    database.change(rules.no_caller(), (_, tx) => {
      for (news, title) in [(News.canceled, "Christmas 2027"), (News.dissolved, "Winter")] {
        OlderNotices {}.add(edit tx, "gone", OlderNotice {
          news,
          person_id,
          about_id: "gone",
          title,
        })
      }
    })

    database.close()
  }
}

test "an ending that an earlier release left unsent is mailed, and isn't the last word" {
  play_with(main_after_older_release, () => {
    (sue, ann) = (first_supervisor(), invited("Ann"))
    period_ids = ["Christmas", "Hanukkah"].map(it => list_period(sue, it, "2027-12-24"))
    _ = make_season(sue, period_ids)
    wait(1m)

    since = checkpoint()
    start(["LEFT_FOR={id_of(ann)}"])
    mailed = subjects(since, "ann")
    expect mailed.filter(it => not it.starts_with("Winter"))
      == ["Christmas 2027: canceled", "Christmas 2027: open for requests"]
    expect mailed.filter(it => it.starts_with("Winter"))
      == ["Winter: dissolved", "Winter: put your choices in order"]
  })
}
