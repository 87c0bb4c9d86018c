// Tells people whose names read the same apart, on a supervisor's screens.
import ../../share/names { reading_key }
import ../../src/people { Person }

pub type Namesakes { emails: Map<Text, Text> }  // by id

pub fn Namesakes.new(team: [Person]) -> Namesakes {
  var counts = Map<Text, Int>()
  for person in team { counts.get_or_insert(reading_key(person.name), 0) += 1 }
  namesakes = team.filter(person => counts.get(reading_key(person.name)) != 1)
  Namesakes { emails: Map.of(namesakes, person => (person.id, person.email)) }
}

pub fn Namesakes.label(self, person_id: Str, name: Str) -> Text {
  if @emails.get(person_id) is some(email) { "{name} ({email})" } else { name }
}
