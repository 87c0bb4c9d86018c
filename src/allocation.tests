fn list_of(people: Size, places: Size) -> Allocation {
  Allocation(places, List.filled_by(people, i => {
    Candidate { person_id: "{i}", refused_in: [], granted_ids: [], request_order: i }
  }))
}

fn statuses(list: Allocation?) -> Text {
  (list else return "refused").entries.map(entry => entry.status.name).join(" ")
}

test "the places go to the top of the list" {
  expect statuses(list_of(3, 2)) == "granted granted waiting"
  expect statuses(list_of(1, 2)) == "granted"
}

test "a returned place goes to the next person who is still waiting" {
  expect statuses(list_of(4, 1).without(0)) == "returned promoted waiting waiting"
  expect statuses(list_of(4, 1).without(1)?.without(0)) == "returned stood_down promoted waiting"
  expect statuses(list_of(4, 1).without(0)?.without(1)) == "returned stood_down promoted waiting"
}

test "a place can't be given back twice" {
  expect statuses(list_of(3, 1).without(0)?.without(0)) == "refused"
}

test "another place goes to the next person, if there is one" {
  expect statuses(list_of(3, 1).with_another_place()) == "granted promoted waiting"
  expect statuses(list_of(1, 1).with_another_place()) == "refused"
}

test "those away are always the first who haven't given up" (steps: List<u8?>) {
  var list = list_of(8, 2), wanting = List.filled_by(8, i => "{i}")
  for step in steps {
    if step is some(number) {
      list = list.without(number % 8) else continue
      wanting.retain(id => id != "{number % 8}")
    } else {
      list = list.with_another_place() else continue
    }

    away = list.entries.filter(it => it.status.is_away()).map(it => it.candidate.person_id)
    expect away == wanting[..min(list.places, wanting.size)]
  }
}
