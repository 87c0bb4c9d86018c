// Plays generated calls on the real server and on a plain model, which follows NOTES.md and shares
// no code with the server. They have to accept the same calls, and show everyone the same lists.
import calls { Edit, Seen }
import server/scenarios { TestClient, kill, start }
import ../share/status { Status }
import ./main { play }
import ./matching { Puzzle, Wish }
import ./scenes {
  first_supervisor, id_of, invited, list_of, list_period, make_season, plan_from, shown_sheet,
  wait_for_closing, wait_until,
}

type Person = Int where 0 <= it < 4
type PeriodNumber = Int where 0 <= it < 5

type Action =
  | confirm(PeriodNumber)
  | confirm_next
  | withdraw(Person, PeriodNumber)
  | give_up(Person, PeriodNumber)
  | give_up_for(Person, PeriodNumber)
  | accept(Person, PeriodNumber)
  | take_spare(Person, PeriodNumber)
  | add_place(PeriodNumber)
  | leave(Person)
  | let_time_pass
  | restart

type SmallLimit = Int where 1 <= it <= 2
type Step = act(Action) | confirm_season | set_limit(SmallLimit) | dissolve

// A season of one period and the next. Those in `later_first` put the later one at the top.
data Grouping { first: FirstPeriod, limit: SmallLimit, later_first: List<Person> }
type FirstPeriod = Int where 0 <= it <= 2

type Actions = List<Action> where 8 <= it.size <= 16
type Absences = List<(Person, PeriodNumber)> where it.size <= 6

// Where the clock is for the first period. The others are always far off.
table Phase | from: Str {
  far_off   | "2027-03-02T13:00:00"
  close     | "2027-03-24T00:00:00"
  under_way | "2027-03-26T00:00:00"
  over      | "2027-03-29T00:00:00"
}

fn Phase.next(self) -> Phase? { Phase.all.get(Int(self) + 1) }

// ## The model

data Request {
  person: Person,
  refusals: Int = 0,
  grants: Int = 0,
  was_refused: Bool = false,  // when the list was confirmed
  has_given_up: Bool = false,
  taken_from: Status? = none,  // what they had, if a supervisor gave it up
  must_accept: Bool = false,   // They were still waiting 48 hours before, and haven't accepted.
}

// A spare place that someone took. It's still theirs if nobody has given it back.
data Taking { person: Person, given_back_by: Giver? = none }
type Giver = themselves | supervisor

data ModelPeriod {
  holiday: Text,
  year: Int,
  day: Text,
  places: Int = 1,
  requests: List<Request> = [],  // in the order of asking, and once it's confirmed, of rank
  takings: List<Taking> = [],
  is_confirmed: Bool = false,
  set_aside: Int = 0,  // how many requests confirming its season left off the list
  phase: Phase = :far_off,
}

// The periods are in date order.
data Model { periods: List<ModelPeriod>, leavers: List<Person> = [], season: Grouping? = none }

fn new_model() -> Model {
  Model {
    periods: [
      ModelPeriod { holiday: "Easter", year: 2027, day: "03-26", places: 2 },
      ModelPeriod { holiday: "Christmas", year: 2027, day: "12-24" },
      ModelPeriod { holiday: "Easter", year: 2028, day: "04-14" },
      ModelPeriod { holiday: "Christmas", year: 2028, day: "12-21", places: 2 },
      ModelPeriod { holiday: "Christmas", year: 2028, day: "12-31" },
    ],
  }
}

// The places are held by the first who haven't given up.
fn ModelPeriod.status_of(self, person: Person) -> Status? {
  if @takings.first_where(it => it.person == person) is some(taking) {
    giver = taking.given_back_by else return :granted
    return if giver is :themselves { :returned } else { :taken_back }
  }

  index = try @requests.find_where(it => it.person == person)
  request = @requests[index]
  if request.taken_from is some(had) {
    return if had is :granted | :promoted { :taken_back } else { :struck_off }
  }

  if request.has_given_up {
    return if request.was_refused { :stood_down } else { :returned }
  }

  if @requests[..index].count(it => not it.has_given_up) >= @places { return :waiting }
  if request.must_accept { return :offered }
  if request.was_refused { :promoted } else { :granted }
}

fn ModelPeriod.free_places(self) -> Int {
  wanted =
    @requests.count(it => not it.has_given_up) + @takings.count(it => it.given_back_by is none)
  max(@places - wanted, 0)
}

fn ModelPeriod.has_begun(self) -> Bool { @phase is :under_way | :over }

fn ModelPeriod.note_who_must_accept(edit self) {
  if @phase is :far_off or not @is_confirmed { return }
  for index in 0..@requests.size {
    if @status_of(@requests[index].person) == :waiting { @requests[index].must_accept = true }
  }
}

fn Model.is_in_season(self, number: PeriodNumber) -> Bool {
  @season is some(season) and season.first <= number <= season.first + 1
}

// The period as it was confirmed, or as it would be now.
fn Model.ranked(self, number: PeriodNumber) -> ModelPeriod {
  if @periods[number].is_confirmed { return @periods[number] }
  var period = @with_figures(number)
  if @season is some(season) and @is_in_season(number) {
    period.requests = @ranked_in(season, number)
  } else {
    period.requests.sort_by(it => (-it.refusals, it.grants))
  }

  for index in period.places..period.requests.size { period.requests[index].was_refused = true }
  period
}

// This tries every result that the season could have, and leaves out those who are set aside.
fn Model.ranked_in(self, season: Grouping, number: PeriodNumber) -> List<Request> {
  periods = [@with_figures(season.first), @with_figures(season.first + 1)]
  var wishes = List<Wish>()
  for person in 0..4 {
    for period in if season.later_first.has(person) { [1, 0] } else { [0, 1] } {
      asked = periods[period].requests.find_where(it => it.person == person) else continue
      Request { refusals, grants, .. } = periods[period].requests[asked]
      wishes.push(Wish { person, period, refusals, grants, asked })
    }
  }

  puzzle = Puzzle { wishes, places: periods.map(it => Size(it.places)), limit: season.limit }
  best = puzzle.best_result()
  puzzle.ranking(best, number - season.first).map(index => Request {
    person: wishes[index].person,
    refusals: wishes[index].refusals,
    grants: wishes[index].grants + puzzle.higher_granted(best, index),
  })
}

fn Model.with_figures(self, number: PeriodNumber) -> ModelPeriod {
  var period = copy @periods[number]
  for edit request in period.requests {
    for other in @periods {
      if not other.is_confirmed { continue }
      if other.takings.any(it => it.person == request.person and it.given_back_by is not none) {
        continue
      }

      status = other.status_of(request.person) else continue
      if status is :granted | :promoted {
        if other.year == period.year { request.grants += 1 }
        if other.holiday == period.holiday { request.refusals = 0 }
      } else if status is not :returned and other.holiday == period.holiday {
        request.refusals += 1
      }
    }
  }

  period
}

fn Model.may_confirm(self, number: PeriodNumber) -> Bool {
  period = @periods[number]
  is_early = @periods[..number].any(it => it.holiday == period.holiday and not it.is_confirmed)
  not (period.is_confirmed or period.has_begun() or is_early)
}

fn Model.take_step(edit self, step: Step) -> Bool {
  if step is :act(action) { return @apply(action) }
  season = copy (@season else return false)
  if @periods[season.first].is_confirmed { return false }
  match step {
    :set_limit(limit) => @season = Grouping { ..season, limit }
    :dissolve => @season = none
    else => {
      numbers = [season.first, season.first + 1]
      if not numbers.all(number => @may_confirm(number)) { return false }
      decided = numbers.map(number => ModelPeriod { ..@ranked(number), is_confirmed: true })
      for i, number in numbers {
        @periods[number] = ModelPeriod {
          ..decided[i],
          set_aside: @periods[number].requests.size - decided[i].requests.size,
        }
      }
    }
  }

  true
}

fn Model.next_to_confirm(self) -> PeriodNumber {
  @periods.find_where(it => not it.is_confirmed) else 0
}

// Returns whether the action is allowed.
fn Model.apply(edit self, action: Action) -> Bool {
  @periods[0].note_who_must_accept()
  match action {
    :confirm_next => return @apply(:confirm(@next_to_confirm()))
    :confirm(number) => {
      if not @may_confirm(number) or @is_in_season(number) { return false }
      @periods[number] = ModelPeriod { ..@ranked(number), is_confirmed: true }
    }
    :withdraw(person, number) => {
      if @leavers.has(person) or @periods[number].is_confirmed or @periods[number].has_begun() {
        return false
      }

      @periods[number].requests.retain(it => it.person != person)
    }
    :give_up(person, number) => {
      if not @periods[number].is_confirmed or @periods[number].has_begun() { return false }
      for edit taking in @periods[number].takings {
        if taking.person == person and taking.given_back_by is none {
          taking.given_back_by = :themselves
          return true
        }
      }

      edit requests = @periods[number].requests
      index =
        requests.find_where(it => it.person == person and not it.has_given_up) else return false
      requests[index].has_given_up = true
    }
    :give_up_for(person, number) => {
      had = @periods[number].status_of(person)
      if not @apply(:give_up(person, number)) { return false }
      for edit request in @periods[number].requests {
        if request.person == person { request.taken_from = had }
      }

      for edit taking in @periods[number].takings {
        if taking.person == person { taking.given_back_by = :supervisor }
      }
    }
    :accept(person, number) => {
      edit period = @periods[number]
      if @leavers.has(person) or period.status_of(person) != :offered or period.phase is :over {
        return false
      }

      for edit request in period.requests {
        if request.person == person { request.must_accept = false }
      }
    }
    :take_spare(person, number) => {
      edit period = @periods[number]
      if @leavers.has(person) or not period.is_confirmed or period.has_begun() { return false }
      if period.free_places() == 0 or period.status_of(person) is not none { return false }
      period.takings.push(Taking { person })
    }
    :add_place(number) => {
      edit period = @periods[number]
      wanting = period.requests.count(it => not it.has_given_up)
      if not period.is_confirmed or period.has_begun() or wanting <= period.places { return false }
      period.places += 1
    }
    :leave(person) => {
      for number in 0..@periods.size {
        _ = @apply(:withdraw(person, number)) or @apply(:give_up_for(person, number))
      }

      @leavers.push(person)
    }
    :let_time_pass => @periods[0].phase = @periods[0].phase.next() else Phase.over
    :restart => {}
  }

  true
}

// ## The server

data Office {
  sue: TestClient,
  team: List<TestClient>,
  person_ids: List<Text>,
  period_ids: List<Text>,
  season_id: Text = "",
}

fn Office.take_step(self, model: Model, step: Step) -> Bool {
  reply = match step {
    :act(action) => return @send(model, action)
    :confirm_season => {
      sheet = shown_sheet(@sue, @season_id) catch e {
        expect e.kind is :not_found
        return false
      }

      @sue.post_call(Server.season_lists.confirm(Seen.of(sheet)))
    }
    :set_limit(limit) => @sue.post_call(
      Server.seasons.set_limit(@season_id, Edit.of(model.season?.limit else 1, limit))
    )
    :dissolve => @sue.post_call(Server.seasons.dissolve(@season_id))
  }

  expect reply.status() < 500
  reply.status() == 200
}

// Returns whether the server accepted it. What the caller has seen comes from the model.
fn Office.send(self, model: Model, action: Action) -> Bool {
  reply = match action {
    :confirm_next => return @send(model, :confirm(model.next_to_confirm()))
    :confirm(number) =>
      @sue.post_call(Server.lists.confirm(Seen.of(list_of(@sue, @period_ids[number]))))
    :withdraw(person, number) =>
      @team[person].post_call(Server.requests.withdraw(@period_ids[number]))
    :give_up(person, number) | :give_up_for(person, number) => {
      caller = if action is :give_up(_, _) { @team[person] } else { @sue }
      seen = Seen.of(model.ranked(number).status_of(person) else Status.granted)
      caller.post_call(Server.places.give_up(@period_ids[number], @person_ids[person], seen))
    }
    :accept(person, number) => @team[person].post_call(Server.places.accept(@period_ids[number]))
    :take_spare(person, number) =>
      @team[person].post_call(Server.places.take_spare(@period_ids[number]))
    :add_place(number) => {
      places: Size = model.periods[number].places
      @sue.post_call(Server.places.add_one(@period_ids[number], Seen.of(places)))
    }
    :leave(person) => @sue.post_call(Server.people.remove(@person_ids[person]))
    :let_time_pass => {
      if model.periods[0].phase.next() is some(phase) { wait_until(phase.from) }
      return true
    }
    :restart => {
      kill()
      start([])
      return true
    }
  }

  expect reply.status() < 500
  reply.status() == 200
}

fn Office.expect_list(self, model: Model, number: PeriodNumber) {
  (period, list) = (model.ranked(number), list_of(@sue, @period_ids[number]))
  expect list.spares_taken.map(it => (it.person_id, some(it.status)))
    == period.takings.map(it => (@person_ids[it.person], period.status_of(it.person)))
  expect list.lines.map(
    it => (
      it.person_id,
      Int(it.refused_in.size),
      it.granted.size + it.higher_choices,
      some(it.status),
    )
  )
    == period.requests.map(
      it => (@person_ids[it.person], it.refusals, it.grants, period.status_of(it.person))
    )
}

fn Office.expect_positions(self, model: Model, person: Person) {
  for number, listing in @team[person].send(Server.periods.list()) {
    (period, overview) = (model.ranked(number), listing.overview)
    away = [0, 1, 2, 3].filter(
      it => period.status_of(it) is some(:granted | :promoted)
        and model.periods[number].is_confirmed
    )
    expect overview.away == away.map(it => "Person{it}")
    expect overview.places == period.places and overview.ranked == period.requests.size
    expect overview.asked == model.periods[number].requests.size + period.set_aside
    expect overview.spare_count == period.free_places()
    has_taken = period.takings.any(it => it.person == person)
    expect overview.mine?.status == if has_taken { none } else { period.status_of(person) }
    expect overview.my_spare?.status == if has_taken { period.status_of(person) } else { none }

    mine = overview.mine else continue
    ahead = period.requests[..mine.index]
    expect period.requests[mine.index].person == person
    expect mine.taken_by == period.requests[mine.index].taken_from.map(_ => Text("Supervisor"))
    expect mine.waiting_ahead == ahead.count(it => period.status_of(it.person) == :waiting)
  }
}

test "the server agrees with a plain model" (absences: Absences, actions: Actions) with scenarios {
  set_time_limit(5m)
  compare(absences, actions.map(action => Step.act(action)))
}

type Steps = List<Step> where it.size <= 4

// The season's turn to be confirmed comes in the middle, unless the steps before have stopped that.
test "the server agrees with the model on a season" (
  season: Grouping,
  absences: Absences,
  before: Steps,
  after: Steps,
) with scenarios {
  set_time_limit(5m)
  earlier = List.filled_by(season.first, number => Step.act(:confirm(number)))
  compare(absences, earlier + before + [Step.confirm_season] + after, season)
}

type LateMove = give_up(Person) | give_up_for(Person) | accept(Person) | add_place | leave(Person)
type LateMoves = List<LateMove> where 2 <= it.size <= 4

// The test above seldom gets as far as an offer.
test "the server agrees with the model as a period comes and goes" (
  while_close: LateMoves,
  while_under_way: LateMoves,
) with scenarios {
  set_time_limit(5m)
  var actions: List<Action> = [:confirm(0)]
  for moves in [while_close, while_under_way] {
    actions.push(:let_time_pass)
    for move in moves {
      actions.push(match move {
        :give_up(person) => :give_up(person, 0)
        :give_up_for(person) => :give_up_for(person, 0)
        :accept(person) => :accept(person, 0)
        :add_place => :add_place(0)
        :leave(person) => :leave(person)
      })
    }
  }

  last: List<Action> = [:let_time_pass, :accept(2, 0), :accept(3, 0)]
  compare([], (actions + last).map(action => Step.act(action)))
}

type SpareMove = give_up(Person) | give_up_for(Person) | leave(Person) | let_time_pass
type Rounds = List<(SpareMove, Person)> where 2 <= it.size <= 6

// Few of the tests above have a place to spare. Here someone tries for one after every move, and
// next Easter's ranking shows what came of it. A season leaves places spare by setting requests
// aside.
test "the server agrees with the model on spare places" (
  askers: List<Person>,
  is_in_season: Bool,
  first_to_try: Person,
  rounds: Rounds,
) with scenarios {
  set_time_limit(5m)
  var steps: List<Step> = [if is_in_season { :confirm_season } else { :act(:confirm(0)) }]
  steps.push(:act(:take_spare(first_to_try, 0)))
  for (move, person) in rounds {
    steps.push(:act(match move {
      :give_up(holder) => :give_up(holder, 0)
      :give_up_for(holder) => :give_up_for(holder, 0)
      :leave(leaver) => :leave(leaver)
      :let_time_pass => :let_time_pass
    }))

    steps.push(:act(:take_spare(person, 0)))
  }

  var absences = List<(Person, PeriodNumber)>()
  for person in 0..4 {
    if not askers[..min(askers.size, 2)].has(person) { absences.push((person, 0)) }
  }

  season = Grouping { first: 0, limit: 1, later_first: [0, 1, 2, 3] }
  compare(absences, steps, if is_in_season { season } else { none })
}

fn compare(absences: [(Person, PeriodNumber)], steps: [Step], season: Grouping? = none) {
  play(() => {
    var model = new_model()
    (sue, team) = (first_supervisor(), List.filled_by(4, i => invited("Person{i}")))
    period_ids =
      model.periods.map(it => list_period(sue, it.holiday, "{it.year}-{it.day}", it.places))
    var office = Office { sue, team, person_ids: team.map(it => id_of(it)), period_ids }

    // Everyone asks for everything but their absences, and a different person is first each time.
    for number in 0..model.periods.size {
      edit period = model.periods[number]
      seen = Seen.of(plan_from("{period.year}-{period.day}", period.places))
      for turn in 0..team.size {
        person: Person = (number + turn) % team.size
        if absences.has((person, number)) { continue }
        team[person].send(Server.requests.ask(period_ids[number], seen))
        period.requests.push(Request { person })
      }
    }

    if season is some(grouping) {
      model.season = grouping
      numbers = [grouping.first + 1, grouping.first]
      office.season_id = make_season(sue, numbers.map(it => period_ids[it]), grouping.limit)
      for person in grouping.later_first {
        order = numbers.filter(it => not absences.has((person, it))).map(it => period_ids[it])
        team[person].send(Server.requests.reorder(office.season_id, order))
      }
    }

    wait_for_closing()
    for step in steps {
      expect office.take_step(model, step) == model.take_step(step)
      for number in 0..model.periods.size { office.expect_list(model, number) }
    }

    for person in 0..team.size {
      if not model.leavers.has(person) { office.expect_positions(model, person) }
    }
  })
}
