import server/scenarios
import ./account { first_supervisor }
import ./earlier_years { copy_in }
import ./lists { summary }
import ./main { play }
import ./people { invited }
import ./planning { list_period }
import ./requests { ask_for }

with scenarios

test "a holiday that's listed from a phone, with a curly apostrophe, keeps its refusals" {
  play(() => {
    (sue, ann, bo) = (first_supervisor(), invited("Ann"), invited("Bo"))
    copy_in(sue, "New Year's Eve", 2026, granted: [ann], refused: [bo])
    id = list_period(sue, "New Year’s Eve", "2027-12-31")
    ask_for(id, [ann, bo])
    expect summary(sue, id) == "Bo granted, Ann waiting"
  })
}
