fn list_of(people: Size, places: Size) -> Allocation {
  Allocation(places, List.filled_by(people, i => {
    Candidate { person_id: "{i}", refused_in: [], granted_ids: [], request_order: i }
  }))
}

fn statuses(list: Allocation?) -> Text {
  (list else return "refused").entries.map(entry => entry.status.name).join(" ")
}

test "the places go to the top of the list" {
  expect statuses(list_of(3, 2)) == "granted granted waiting"
  expect statuses(list_of(1, 2)) == "granted"
}

test "a returned place goes to the next person who is still waiting" {
  expect statuses(list_of(4, 1).without(0, "0", :in_good_time))
    == "returned promoted waiting waiting"
  expect statuses(list_of(4, 1).without(1, "1", :in_good_time)?.without(0, "0", :in_good_time))
    == "returned stood_down promoted waiting"
  expect statuses(list_of(4, 1).without(0, "0", :in_good_time)?.without(1, "1", :in_good_time))
    == "returned stood_down promoted waiting"
}

test "what someone else gives up is marked as taken, and passes on in the same way" {
  expect statuses(list_of(3, 1).without(0, "2", :in_good_time)) == "taken_back promoted waiting"
  expect statuses(list_of(3, 1).without(1, "2", :in_good_time)) == "granted struck_off waiting"
}

test "a place can't be given back twice" {
  expect statuses(list_of(3, 1).without(0, "0", :in_good_time)?.without(0, "0", :in_good_time))
    == "refused"
}

test "another place goes to the next person, if there is one" {
  expect statuses(list_of(3, 1).with_another_place(:in_good_time)) == "granted promoted waiting"
  expect statuses(list_of(1, 1).with_another_place(:in_good_time)) == "refused"
}

test "at short notice a place is held for the next person, and nobody passes them" {
  offered = list_of(4, 1).without(0, "0", :short_notice)
  expect statuses(offered) == "returned offered waiting waiting"
  expect statuses(offered?.without(1, "1", :short_notice)) == "returned stood_down offered waiting"
  expect statuses(offered?.with_another_place(:short_notice)) == "returned offered offered waiting"
  expect statuses(offered?.with_offer_accepted(1)) == "returned promoted waiting waiting"
  expect statuses(offered?.with_offer_accepted(each(0, 2))) == "refused"
}

test "those away are always the first who haven't given up" (steps: List<u8?>) {
  var list = list_of(8, 2), wanting = List.filled_by(8, i => "{i}")
  for step in steps {
    if step is some(number) {
      list = list.without(number % 8, "{number % 8}", :in_good_time) else continue
      wanting.retain(id => id != "{number % 8}")
    } else {
      list = list.with_another_place(:in_good_time) else continue
    }

    away = list.entries.filter(it => it.status.is_away()).map(it => it.candidate.person_id)
    expect away == wanting[..min(list.places, wanting.size)]
  }
}

test "a place is only spare if nobody has it, is offered it or is waiting for it" {
  expect [list_of(0, 1), list_of(1, 3), list_of(2, 2), list_of(3, 2)].map(it => it.spare_count())
    == [1, 2, 0, 0]
  offered = list_of(2, 1).without(0, "0", :short_notice)
  expect offered?.spare_count() == 0 and offered?.with_spare_taken("fay") is none
  expect offered?.without(1, "1", :short_notice)?.spare_count() == 1
}

test "spare places go to whoever takes them first, one each, and never to someone who was ranked" {
  one_left = list_of(1, 3).with_spare_taken("gus")
  expect one_left?.with_spare_taken(each("gus", "0")) is none
  expect one_left?.without(0, "0", :in_good_time)?.with_spare_taken("0") is none

  full = one_left?.with_spare_taken("fay") else panic("one was left")
  expect full.spares_taken.map(it => it.person_id) == ["gus", "fay"]
  expect full.entries == list_of(1, 3).entries and full.with_spare_taken("hal") is none
}
