// Scenes in which the mail relay is down, slow or refusing.
import calls { Edit }
import server/scenarios {
  Checkpoint, TestClient, checkpoint, kill, last_as_reply, set_peer, start, wait,
}
import ../share/plan { HolidayName, Plan }
import ./main { play }
import ./planning
import ./sample_books { Carnival, Winter, confirmed_carnival, winter }
import ./scenes {
  ask_for, cancel_period, confirm_list, confirm_season, day, end_outage, first_supervisor,
  giving_up, invited, list_of, list_period, make_season, plan_from, subjects, take_one,
  wait_for_closing, wait_until,
}
import ./seasons
import ./state { News }

with scenarios

// Requests stay open for longer than any outage here.
fn list_until_october(supervisor: TestClient, holiday: HolidayName) -> Text {
  list_period(supervisor, holiday, "2027-12-24", closing_day: "2027-10-01")
}

test "news of a place still arrives after the mail relay has been down and the server has restarted" {
  play(() => {
    Carnival { id, ann, .. } = confirmed_carnival()
    wait(1m)
    set_peer("smtp", :down)
    ann.send(giving_up(id, ann))
    wait(2h)
    kill()
    start([])

    since = end_outage()
    expect subjects(since, "cy") == ["Carnival 2027: a place came free, and it's yours"]
  })
}

test "mail that's held up until the period is over doesn't ask them to accept" {
  play(() => {
    sue = first_supervisor()
    plan = Plan { ..plan_from("2027-03-03"), last_day: day("2027-03-03") }
    (id, ann) = (sue.send(Server.planning.add("UTC", plan, "Carnival")), invited("Ann"))
    ask_for(id, [ann, invited("Bo")])
    wait_for_closing()
    confirm_list(sue, id)
    wait(1m)
    set_peer("smtp", :down)
    ann.send(giving_up(id, ann))
    wait_until("2027-03-04T00:00:00")

    since = end_outage()
    expect subjects(since, "bo") == ["Carnival 2027: your offer has lapsed"]
  })
}

test "after an outage, a cancellation arrives before the news that it's listed again" {
  play(() => {
    (sue, ann) = (first_supervisor(), invited("Ann"))
    id = list_until_october(sue, "Christmas")
    ask_for(id, [ann])
    wait(1m)
    set_peer("smtp", :down)
    cancel_period(sue, id)
    wait(1m)
    _ = list_until_october(sue, "Christmas")
    wait(each(10s, 5m, 20m, 96h))
    expect subjects(end_outage(), "ann")
      == ["Christmas 2027: canceled", "Christmas 2027: open for requests"]
  })
}

test "after an outage, a season's end arrives before the news that it's made again" {
  play(() => {
    (sue, _) = (first_supervisor(), invited("Ann"))
    period_ids = [list_until_october(sue, "Christmas"), list_until_october(sue, "Hanukkah")].list()
    id = make_season(sue, period_ids)
    wait(1m)
    set_peer("smtp", :down)
    sue.send(Server.seasons.dissolve(id))
    wait(1m)
    _ = make_season(sue, period_ids)
    wait(each(10s, 5m, 20m, 96h))
    expect subjects(end_outage(), "ann")
      == ["Winter: dissolved", "Winter: put your choices in order"]
  })
}

test "news of a place waits ten days for the relay, across a restart" {
  play(() => {
    (sue, ann) = (first_supervisor(), invited("Ann"))
    id = list_period(sue, "Christmas", "2027-12-24")
    ask_for(id, [ann, invited("Bo")])
    wait(27h)
    if each(true, false) { set_peer("smtp", :down) }  // His first result may be held up too.
    confirm_list(sue, id)
    wait(1m)
    set_peer("smtp", :down)
    ann.send(giving_up(id, ann))
    wait(120h)
    start([])
    wait(120h)
    expect subjects(end_outage(), "bo") == ["Christmas 2027: a place came free, and it's yours"]
  })
}

test "a late mail doesn't say that a closed period is open" {
  play(() => {
    (sue, _) = (first_supervisor(), invited("Ann"))
    set_peer("smtp", :down)
    _ = list_period(sue, "Christmas", "2027-12-24")
    wait(each(48h, 120h))
    since = end_outage()
    expect subjects(since, "ann") == ["Christmas 2027: requests have closed"]
    expect last_as_reply(since.outgoing_calls("MAIL ann@example.com")).body.lines()[1]
      == "Requests closed at 12:00 on Tuesday, March 2, 2027 (UTC)."
  })
}

test "dates that change twice in an outage are mailed once, as they stand" {
  play(() => {
    (sue, _, outset) = (first_supervisor(), invited("Ann"), checkpoint())
    id = list_period(sue, "Christmas", "2027-12-24")
    expect subjects(outset, "ann") == ["Christmas 2027: open for requests"]
    set_peer("smtp", :down)
    for first_day in ["2027-12-25", "2027-12-27"] {
      _ = sue.send(Server.planning.update(id, Edit.of(list_of(sue, id).plan, plan_from(first_day))))
    }

    wait(120h)
    since = end_outage()
    expect subjects(since, "ann") == ["Christmas 2027: the dates have changed"]
    expect last_as_reply(since.outgoing_calls("MAIL ann@example.com")).body.lines()[..2] == [
      "Christmas 2027 is from Monday, December 27, 2027 to Wednesday, December 29, 2027.",
      "Requests closed at 12:00 on Tuesday, March 2, 2027 (UTC).",
    ]
  })
}

// Gives how each result ends in the one mail that has their results for Winter.
fn mailed_results(since: Checkpoint, name: Str) -> List<Text> {
  mails = since.outgoing_calls("MAIL {name}@example.com")
    .filter(mail => mail.header("subject") == "Winter: your results")
  expect mails.size == 1
  last_as_reply(mails).body
    .lines()
    .filter_map(line => line.cut_text("2027: ").1.map(it => Text(it)))
}

test "a season's late mail tells of a returned place, a spare place, and an offer or its lapse" {
  (returns_on, bos) = each(
    ("2027-03-27", "a place came free, and you can accept it."),
    ("2027-03-30", "your offer has lapsed."),
  )
  play(() => {
    (sue, ann, bo) = (first_supervisor(), invited("Ann"), invited("Bo"))
    easter = list_period(sue, "Easter", "2027-03-26")
    christmas = list_period(sue, "Christmas", "2027-12-24")
    id = make_season(sue, [easter, christmas])
    ask_for(easter, [ann, bo])
    ask_for(christmas, [ann])
    wait_for_closing()
    set_peer("smtp", :down)
    confirm_season(sue, id)
    take_one(ann, christmas)
    wait_until("2027-03-25T09:00:00")
    ann.send(giving_up(easter, ann))

    wait_until("{returns_on}T09:00:00")
    since = end_outage()
    expect mailed_results(since, "ann") == ["your place has been given back.", "it's yours."]
    expect mailed_results(since, "bo") == [bos]
  })
}

test "news that comes while an earlier mail is on its way follows it, and nothing is sent twice" {
  play(() => {
    Carnival { id, sue, ann, cy, .. } = confirmed_carnival()
    wait(1m)
    since = checkpoint()
    set_peer("smtp", :down)
    ann.send(giving_up(id, ann))
    wait(each(0s, 5s))
    set_peer("smtp", :slow(20s))
    wait(10s)
    sue.send(giving_up(id, cy, :promoted))
    wait(1m)
    expect subjects(since, "cy") == [
      "Carnival 2027: a place came free, and it's yours",
      "Carnival 2027: your place has been given back",
    ]
  })
}

table Topic | title: Str       | opened: Str                 | ended: Str {
  christmas | "Christmas 2027" | "open for requests"         | "canceled"
  hanukkah  | "Hanukkah 2027"  | "open for requests"         | "canceled"
  winter    | "Winter"         | "put your choices in order" | "dissolved"
}

// `flip` ends what's there, or else lists it or makes it again.
type Happening = flip(Topic, is_by_sue: Bool) | pause | restart | relay_returns | relay_fails
type Happenings = List<Happening> where 3 <= it.size <= 7

fn mail_about(topic: Topic, since: Checkpoint, name: Str) -> List<Text> {
  since.outgoing_calls("MAIL {name}@example.com")
    .filter_map(mail => mail.header("subject").strip_prefix("{topic.title}: ").map(it => Text(it)))
}

test "whatever happens in an outage, each ending is heard of and the last mail is true" (
  first_to_end: Topic,
  happenings: Happenings,
) {
  set_time_limit(2m)
  play(() => {
    (sue, tom, _) = (first_supervisor(), invited("Tom", :supervisor), invited("Ann"))
    in_season = [list_until_october(sue, "Diwali"), list_until_october(sue, "Eid")].list()
    outset = checkpoint()
    var ids = Map.of(Topic.all, topic => (topic, bring_about(sue, topic, in_season)))
    var last_flips = Map.of(Topic.all, topic => (topic, outset)), endings = List<Topic>()
    wait(1m)
    set_peer("smtp", :down)

    for happening in [Happening.flip(first_to_end, false), :pause] + happenings {
      match happening {
        :flip(topic, is_by_sue) => {
          supervisor = if is_by_sue { sue } else { tom }
          last_flips[topic] = checkpoint()
          if ids.swap_remove(topic) is some(id) {
            if topic is :winter {
              supervisor.send(Server.seasons.dissolve(id))
            } else {
              cancel_period(supervisor, id)
            }

            endings.push(topic)
          } else {
            ids[topic] = bring_about(supervisor, topic, in_season)
          }
        }
        :pause => wait(1m)
        :restart => {
          kill()
          start([])
        }
        :relay_returns => set_peer("smtp", :ok, optional: true)
        :relay_fails => set_peer("smtp", :down, optional: true)
      }

      wait(1s)
    }

    set_peer("smtp", :ok, optional: true)
    wait(15m)
    for topic in Topic.all {
      truth = if ids.has(topic) { topic.opened } else { topic.ended }
      anns = mail_about(topic, outset, "ann")
      expect anns.last() == truth

      // A kill just as the relay takes a mail has that one sent again.
      repeats = anns.count(it => it == topic.ended) - endings.count(it => it == topic)
      expect 0 <= repeats <= happenings.count(it => it is :restart)

      // A supervisor needn't be told what they did, but mustn't then be told the opposite.
      for name in ["admin", "tom"] {
        expect (mail_about(topic, last_flips[topic], name).last() else truth) == truth
      }
    }
  })
}

fn bring_about(supervisor: TestClient, topic: Topic, in_season: List<Text>) -> Text {
  match topic {
    :christmas => list_until_october(supervisor, "Christmas")
    :hanukkah => list_until_october(supervisor, "Hanukkah")
    :winter => make_season(supervisor, in_season)
  }
}

type Fault = down | hangs_up | busy | refuses_all

// Requests close after 27 hours.
table Outage | length: Duration {
  hour       | 1h
  days       | 75h
  weeks      | 1000h
}

test "any news outlasts any outage, and only asks for what can still be done" (
  news: News,
  fault: Fault,
  outage: Outage,
  is_restarted: Bool,
) {
  set_time_limit(2m)
  play(() => {
    Winter { sue, ann, thanksgiving, christmas, new_year, .. } = winter()
    season_id = make_season(sue, [thanksgiving, christmas])
    easter = list_period(sue, "Easter", "2028-04-14")
    for id in [christmas, new_year] { ask_for(id, [ann]) }
    if news is :decided | :season_decided { wait_for_closing() } else { wait(1m) }

    set_peer("smtp", match fault {
      :down => :down
      :hangs_up => :drop
      :busy => :status(451)
      :refuses_all => :status(550)
    })

    match news {
      :listed => _ = list_period(sue, "Eid", "2028-02-26")
      :rescheduled => {
        moving = Edit.of(plan_from("2028-04-14"), plan_from("2028-04-15"))
        _ = sue.send(Server.planning.update(easter, moving))
      }
      :canceled => cancel_period(sue, easter)
      :decided => confirm_list(sue, new_year)
      :season_made => _ = sue.send(Server.seasons.add([new_year, easter], "Spring", 1))
      :new_limit => _ = sue.send(Server.seasons.set_limit(season_id, Edit.of(1, 2)))
      :dissolved => sue.send(Server.seasons.dissolve(season_id))
      :season_decided => confirm_season(sue, season_id)
    }

    wait(outage.length, jumps: 10)
    if is_restarted { start([]) }
    since = end_outage()
    is_open = outage is :hour
    expect subjects(since, "ann") == [
      match news {
        :listed => if is_open {
          "Eid 2028: open for requests"
        } else {
          "Eid 2028: requests have closed"
        }
        :rescheduled => "Easter 2028: the dates have changed"
        :canceled => "Easter 2028: canceled"
        :decided => "New Year 2028: it's yours"
        :season_made if is_open => "Spring: put your choices in order"
        :season_made => "Spring: choices have closed"
        :new_limit => "Winter: the limit has changed"
        :dissolved => "Winter: dissolved"
        :season_decided => "Winter: your results"
      },
    ]
  })
}
