import calls { Edit, Seen }
import test_tabs { css }
import server/scenarios { checkpoint, last_as_reply, wait }
import ./letters { headline_for }
import ./main { play }
import ./people
import ./periods
import ./places
import ./planning
import ./sample_books { Carnival, Easter, confirmed_carnival, easter_at }
import ./scenes {
  ask_for, confirm_list, first_supervisor, giving_up, id_of, invited, list_of, list_period,
  plan_from, signed_in, subjects, wait_for_closing,
}

with scenarios

test "the team hears of a new period, new dates and a cancellation, and a leaver doesn't" {
  play(() => {
    (sue, _, bo) = (first_supervisor(), invited("Ann"), invited("Bo"))
    sue.send(Server.people.remove(id_of(bo)))
    since = checkpoint()
    id = list_period(sue, "Christmas", "2027-12-24")
    wait(1m)
    expect last_as_reply(since.outgoing_calls("MAIL ann@example.com")).body.lines() == [
      "Christmas 2027 is from Friday, December 24, 2027 to Sunday, December 26, 2027.",
      "The closing time is 12:00 on Tuesday, March 2, 2027 (UTC).",
      "",
      "https://app.example/periods/{id}",
    ]

    (roomier, moved) = (plan_from("2027-12-24", places: 2), plan_from("2027-12-27"))
    _ = sue.send(Server.planning.update(id, Edit.of(plan_from("2027-12-24"), roomier)))
    _ = sue.send(Server.planning.update(id, Edit.of(roomier, moved)))
    wait(1m)
    sue.send(Server.planning.cancel(id, Seen.of(moved)))
    expect subjects(since, "ann") == [
      "Christmas 2027: open for requests",
      "Christmas 2027: the dates have changed",
      "Christmas 2027: canceled",
    ]
    expect subjects(since, "bo").is_empty() and subjects(since, "admin").is_empty()
  })
}

test "each person is mailed their own result, and again if a place reaches them" {
  play(() => {
    outset = checkpoint()
    Carnival { id, sue, ann, di, .. } = confirmed_carnival()
    expect subjects(outset, "bo").last() == "Carnival 2027: it's yours"
    expect subjects(outset, "cy").last() == "Carnival 2027: you're on the waiting list"

    since = checkpoint()
    sue.send(giving_up(id, ann))
    expect subjects(since, "ann") == ["Carnival 2027: your place has been given back"]
    expect subjects(since, "cy") == ["Carnival 2027: a place came free, and it's yours"]
    expect subjects(since, "di").is_empty()

    sue.send(giving_up(id, di, :waiting))
    expect subjects(since, "di") == ["Carnival 2027: you're no longer on the list"]
  })
}

test "an offer's mail asks them to accept, and says by when" {
  play(() => {
    Easter { id, ann, bo, .. } = easter_at("2027-03-25T23:58:00")
    since = checkpoint()
    ann.send(giving_up(id, ann))
    expect subjects(since, "bo") == ["Easter 2027: a place came free, and you can accept it"]
    expect last_as_reply(since.outgoing_calls("MAIL bo@example.com")).body.lines()[1]
      == "A place is held for you. To have it, accept it at the link by the end of Sunday, March 28, 2027 (UTC). Until you do, you aren't away, and you count as refused."
    bo.send(Server.places.accept(id))
    expect subjects(since, "bo").size == 1 and subjects(since, "cy").is_empty()
  })
}

test "a new closing time is mailed in the period's own zone, to those who have joined" {
  play(() => {
    (sue, _, plan) = (first_supervisor(), invited("Ann"), plan_from("2027-08-13"))
    sue.send(Server.people.invite("Bo", "bo@example.com", :staff))
    id = sue.send(Server.planning.add("Asia/Tokyo", plan, "Obon"))
    wait(1m)

    (since, later) = (checkpoint(), plan_from("2027-08-13", closing_day: "2027-04-01"))
    _ = sue.send(Server.planning.update(id, Edit.of(plan, later)))
    expect subjects(since, "ann") == ["Obon 2027: the dates have changed"]
    expect last_as_reply(since.outgoing_calls("MAIL ann@example.com")).body.lines()[1]
      == "The closing time is 12:00 on Thursday, April 1, 2027 (Asia/Tokyo)."
    expect subjects(since, "bo").is_empty()
  })
}

test "a supervisor is mailed when removing someone from the team brings them a place" {
  play(() => {
    (sue, ann) = (first_supervisor(), invited("Ann"))
    id = list_period(sue, "Christmas", "2027-12-24")
    ask_for(id, [ann, sue])
    wait_for_closing()
    confirm_list(sue, id)

    since = checkpoint()
    sue.send(Server.people.remove(id_of(ann)))
    expect subjects(since, "admin") == ["Christmas 2027: a place came free, and it's yours"]
  })
}

type Holding = place | late_place | offer | turn
type Loss = given_up | taken | removed_from_team

test "whoever loses anything is told who took it, and only if someone did" with test_tabs {
  set_time_limit(2m)
  (holding, loss) = (each(Holding.all), each(Loss.all))
  play(() => {
    Easter { id, ann, bo, .. } =
      easter_at(if holding is :offer { "2027-03-24T00:00:00" } else { "2027-03-03T00:00:00" })
    (tom, name) = (invited("Tom", :supervisor), if holding is :place { "ann" } else { "bo" })
    if holding is :late_place | :offer { ann.send(giving_up(id, ann)) }
    loser = if holding is :place { ann } else { bo }
    mine = loser.send(Server.periods.one(id)).overview.mine else panic("they asked")
    wait(1m)

    since = checkpoint()
    match loss {
      :given_up => loser.send(giving_up(id, loser, mine.status))
      :taken => tom.send(giving_up(id, loser, mine.status))
      :removed_from_team => {
        tom.send(Server.people.remove(mine.person_id))
        tom.send(Server.people.bring_back(mine.person_id))
      }
    }

    for path in ["/", "/periods/{id}", "/record"] {
      tab = signed_in(name).open_tab(path)
      said = tab.texts(css(".verdict, .marks .status")).join(" ")
      expect said.contains("Tom") == (loss is not :given_up)
      expect ["You gave", "Gave it back", "stood down"].any(it => said.contains(it))
        == (loss is :given_up)
      tab.close()
    }

    if loss is :taken { expect subjects(since, name).size == 1 }
    expect since.outgoing_calls("MAIL {name}@example.com").all(mail => mail.contains("Tom"))
  })
}

type Rank = Int where 0 <= it < 4
type Move = give_up_own(Rank) | give_up_for(Rank) | remove(Rank) | add_place
type Moves = List<Move> where 3 <= it.size <= 5

test "everyone is mailed each change to their result, unless they gave up themselves or have left" (
  sues_rank: Rank,
  moves: Moves,
  is_short_notice: Bool,
) {
  set_time_limit(2m)
  play(() => {
    sue = first_supervisor()
    names = List.filled_by(4, rank => if rank == sues_rank { Text("admin") } else { "p{rank}" })
    team = names.map(name => if name == "admin" { copy sue } else { invited(name) })
    id = list_period(sue, "Christmas", if is_short_notice { "2027-03-04" } else { "2027-12-24" })
    ask_for(id, team)
    wait_for_closing()
    confirm_list(sue, id)
    wait(1m)

    for move in moves {
      (since, before) = (checkpoint(), list_of(sue, id).lines)
      returns = before.map(it => Server.places.give_up(id, it.person_id, Seen.of(it.status)))
      places = sue.send(Server.periods.one(id)).overview.places
      reply = match move {
        :give_up_own(rank) => team[rank].post_call(returns[rank])
        :give_up_for(rank) => sue.post_call(returns[rank])
        :remove(rank) => sue.post_call(Server.people.remove(before[rank].person_id))
        :add_place => sue.post_call(Server.places.add_one(id, Seen.of(places)))
      }

      untold: Rank? = match move {
        :give_up_own(rank) | :remove(rank) => rank
        :give_up_for(rank) if rank == sues_rank => rank
        else => none
      }

      expect reply.status() < 500
      for rank, line in list_of(sue, id).lines {
        mailed = subjects(since, names[rank])
        if line.status == before[rank].status or untold == rank {
          expect mailed.is_empty()
        } else {
          expect mailed == ["Christmas 2027: {headline_for(line.status, false)}"]
        }
      }
    }
  })
}
