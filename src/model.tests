// Runs generated actions on the server and on a plain model of the spec. The model keeps every
// conversation that there has ever been, and has no leases.
import time
import server/scenarios { Reply, checkpoint, move_clock, power_loss, send_sigterm, start, wait }
import ./scene { ann, bea, blue, dan, eli, red, refusal, with_server }

with scenarios

table Person | number: Str {
  a          | ann
  b          | bea
  c          | dan
  d          | eli
}

// What an operator may restart with. Two pools have people's own numbers in them.
table Pool      | numbers: List<Text> {
  both          | [red, blue]
  only_red      | [red]
  only_blue     | [blue]
  with_a_person | [bea, red, blue]
  with_drivers  | [red, eli, dan]
}

// The model's time is in hours.
table Periods | linger: Int | cooling: Int | reopen_for: Int | retention: Int {
  usual       | 1           | 2            | 3               | 5
  short       | 0           | 0            | 1               | 1
  long        | 4           | 6            | 1               | 2
}

type Trip = first | second | third
type Complaint = first | other  // One has the same id as a trip.
type Hours = Int where 1 <= it <= 3
type HoursStopped = Int where 0 <= it <= 8

type Action =
  | ask(Trip, Person, Person)
  | change(Trip, Person)
  | end(Trip)
  | reopen(Trip)
  | withdraw(Trip)
  | block(Complaint, Person, Person)
  | lift(Complaint)
  | pass(Hours)
  | outrun_cleanup(Hours)
  | crash
  | restart(Pool, Periods, HoursStopped)

type Actions = List<Action> where it.size <= 30

// `shown` is `closes_at` as the server gave it, since its clock also counts the scene's seconds.
data Ending { closes_at: Int, shown: Text, is_reopened: Bool }

data Conversation {
  trip: Trip,
  rider: Person,
  driver: Person,
  stand_in: Text? = none,
  last_shown: Text? = none,  // the number in the two's call histories
  ending: Ending? = none,
  cools_at: Int? = none,
  forget_at: Int? = none,
}

fn Conversation.other(self, person: Person) -> Person? {
  if person == @rider { @driver } else if person == @driver { @rider } else { none }
}

fn Conversation.people(self) -> Set<Person> { Set.of([@rider, @driver]) }

fn has_come(hour: Int?, now: Int) -> Bool { hour is some(due) and due <= now }

fn Conversation.is_closed(self, now: Int) -> Bool { has_come(@ending?.closes_at, now) }

fn Conversation.status(self, now: Int) -> Str {
  if @is_closed(now) { return "closed" }
  if @stand_in is none { return "needs_number" }
  ending = @ending else return "active"
  if ending.is_reopened { "reopened" } else { "lingering" }
}

fn quoted(text: Text?) -> Text {
  if text is some(words) { "\"{words}\"" } else { "null" }
}

type Model {
  pool: Pool = :both,
  periods: Periods = :usual,
  now: Int = 0,
  current: Map<Trip, Conversation> = Map(),
  past: List<Conversation> = [],
  blocks: Map<Complaint, Set<Person>> = Map(),
}

fn Model.settings(self) -> List<Text> {
  [
    "POOL={@pool.numbers.join(",")}",
    "LINGER={@periods.linger}h",
    "COOLING={@periods.cooling}h",
    "REOPEN_FOR={@periods.reopen_for}h",
    "RETENTION={@periods.retention}h",
  ]
}

fn Model.is_in_pool(self, person: Person) -> Bool { @pool.numbers.has(person.number) }

fn Model.are_blocked(self, one: Person, other: Person) -> Bool {
  @blocks.values().has(Set.of([one, other]))
}

fn Model.knows(self, number: Str) -> Bool {
  if @blocks.any((_, people) => people.any(person => person.number == number)) { return true }
  cooling =
    @past.filter(earlier => earlier.stand_in is not none and not has_come(earlier.cools_at, @now))
  (cooling + @current.values()).any(
    known => known.rider.number == number or known.driver.number == number
  )
}

// Compares the whole body, so a field that's added or left out is noticed too.
fn Model.expect_grant(self, reply: Reply, status: Int, trip: Trip) {
  known = @current.get(trip) else return expect_refusal(reply, "404 no_grant")
  stand_in = if known.is_closed(@now) { none } else { known.stand_in }
  fields = [
    "\"trip\":\"{trip.name}\"",
    "\"status\":\"{known.status(@now)}\"",
    "\"stand_in\":{quoted(stand_in)}",
    "\"closes_at\":{quoted(known.ending?.shown)}",
  ]

  expect reply.status() == status
  expect reply.body == "\{{fields.join(",")}}"
}

fn expect_refusal(reply: Reply, expected: Str) { expect refusal(reply) == expected }

fn Model.is_free(self, wanted: Conversation, stand_in: Text) -> Bool {
  if stand_in == wanted.rider.number or stand_in == wanted.driver.number { return false }
  (@past + @current.values()).all(earlier => {
    if earlier.stand_in != stand_in or has_come(earlier.cools_at, @now) { return true }
    [wanted.rider, wanted.driver].all(person => {
      other = earlier.other(person) else return true
      earlier.trip == wanted.trip and wanted.other(person) == other
    })
  })
}

fn Model.free_numbers(self, wanted: Conversation) -> List<Text> {
  @pool.numbers.filter(stand_in => @is_free(wanted, stand_in))
}

// The server may pick any number that's free.
fn chosen(reply: Reply, free: [Text]) -> Text {
  expect free.has(reply.text_at("stand_in"))
  reply.text_at("stand_in")
}

// Two people who have had a number on this trip get it back if it's free, however they lost it.
fn Conversation.chosen_again(self, reply: Reply, free: [Text]) -> Text {
  if @last_shown is some(last) and free.has(last) { expect reply.text_at("stand_in") == last }
  chosen(reply, free)
}

fn Conversation.on(self, stand_in: Text) -> Conversation {
  Conversation { ..self, stand_in, last_shown: stand_in }
}

// Returns the reply's `closes_at`, which has to be this many hours after the request was served.
fn closing_time(reply: Reply, sent_at: Int, hours: Int) -> Text {
  shown = reply.text_at("closes_at")
  closes_at = time.parse(shown) else panic("closes_at is a time")
  expect sent_at <= (closes_at - 1h * hours).ms() <= checkpoint().at
  shown
}

fn Model.ended(self, known: Conversation, ending: Ending) -> Conversation {
  Conversation {
    ..known,
    ending,
    cools_at: ending.closes_at + @periods.cooling,
    forget_at: ending.closes_at + @periods.retention,
  }
}

// A conversation that gets its number back hasn't stopped after all, so it cools from its next end.
fn Model.begin(edit self, take next: Conversation) {
  @past.retain(earlier => {
    earlier.trip != next.trip
      or earlier.stand_in != next.stand_in
      or earlier.other(next.rider) != next.driver
  })

  @current[next.trip] = next
}

fn Model.ask(edit self, trip: Trip, rider: Person, driver: Person) {
  reply = scene.ask(trip.name, rider.number, driver.number)
  if @current.get(trip) is some(known) {
    if known.rider == rider and known.driver == driver { return @expect_grant(reply, 200, trip) }
    return expect_refusal(reply, "409 grant_exists")
  }

  if rider == driver { return expect_refusal(reply, "422 same_person") }
  if @is_in_pool(rider) or @is_in_pool(driver) {
    return expect_refusal(reply, "422 party_is_stand_in")
  }

  if @are_blocked(rider, driver) { return expect_refusal(reply, "409 blocked") }
  wanted = Conversation { trip, rider, driver }
  free = @free_numbers(wanted)
  if free.is_empty() { return expect_refusal(reply, "409 no_number_free") }
  @begin(wanted.on(chosen(reply, free)))
  @expect_grant(reply, 201, trip)
}

fn Model.change(edit self, trip: Trip, driver: Person) {
  reply = scene.change_driver(trip.name, driver.number)
  known = @current.get(trip) else return expect_refusal(reply, "404 no_grant")
  if known.ending is not none { return expect_refusal(reply, "409 trip_ended") }
  if known.rider == driver { return expect_refusal(reply, "422 same_person") }
  if known.driver != driver and @is_in_pool(driver) {
    return expect_refusal(reply, "422 party_is_stand_in")
  }

  if @are_blocked(known.rider, driver) { return expect_refusal(reply, "409 blocked") }
  if known.driver != driver or known.stand_in is none {
    var wanted = Conversation { trip, rider: known.rider, driver }
    if known.driver == driver { wanted.last_shown = known.last_shown }
    free = @free_numbers(wanted)
    if not free.is_empty() { wanted = wanted.on(wanted.chosen_again(reply, free)) }
    @past.push(Conversation { ..known, cools_at: @now + @periods.cooling })
    @begin(wanted)
  }

  @expect_grant(reply, 200, trip)
}

fn Model.end(edit self, trip: Trip) {
  sent_at = checkpoint().at
  reply = scene.end(trip.name)
  if @current.get(trip) is some(known) and known.ending is none {
    shown = closing_time(reply, sent_at, @periods.linger)
    @current[trip] =
      @ended(known, Ending { closes_at: @now + @periods.linger, shown, is_reopened: false })
  }

  @expect_grant(reply, 200, trip)
}

fn Model.reopen(edit self, trip: Trip) {
  sent_at = checkpoint().at
  reply = scene.reopen(trip.name)
  known = @current.get(trip) else return expect_refusal(reply, "404 no_grant")
  ended = known.ending else return expect_refusal(reply, "409 trip_not_ended")
  if @are_blocked(known.rider, known.driver) { return expect_refusal(reply, "409 blocked") }
  free = @free_numbers(known)
  if free.is_empty() { return expect_refusal(reply, "409 no_number_free") }
  stand_in = known.chosen_again(reply, free)

  var ending = Ending { ..ended, is_reopened: true }
  if ended.closes_at <= @now + @periods.reopen_for {
    ending.closes_at = @now + @periods.reopen_for
    ending.shown = closing_time(reply, sent_at, @periods.reopen_for)
  }

  cools_at = if known.is_closed(@now) { known.cools_at } else { @now + @periods.cooling }
  @past.push(Conversation { ..known, cools_at })
  @begin(@ended(known.on(stand_in), ending))
  @expect_grant(reply, 200, trip)
}

// The grant is gone, but its two people have used its number.
fn Model.withdraw(edit self, trip: Trip) {
  sent_at = checkpoint().at
  reply = scene.withdraw(trip.name)
  known = @current.get(trip) else return expect_refusal(reply, "404 no_grant")
  if known.ending is not none { return expect_refusal(reply, "409 trip_ended") }

  ending = Ending { closes_at: @now, shown: closing_time(reply, sent_at, 0), is_reopened: false }
  @current[trip] = Conversation { ..known, ending }
  @expect_grant(reply, 200, trip)
  @past.push(Conversation { ..known, cools_at: @now + @periods.cooling })
  _ = @current.swap_remove(trip)
}

fn Model.expect_block(self, reply: Reply, status: Int, id: Complaint) {
  people = @blocks.get(id) else return expect_refusal(reply, "404 no_block")
  under_way = @current.values().filter(known => known.people() == people and known.ending is none)
  trips = under_way.map(known => "\"{known.trip.name}\"").sorted()
  expect reply.status() == status
  expect reply.body == "\{\"block\":\"{id.name}\",\"trips\":[{trips.join(",")}]}"
}

fn Model.block(edit self, id: Complaint, rider: Person, driver: Person) {
  sent_at = checkpoint().at
  reply = scene.block(id.name, rider.number, driver.number)
  people = Set.of([rider, driver])
  if @blocks.get(id) is some(known) {
    if known == people { return @expect_block(reply, 200, id) }
    return expect_refusal(reply, "409 block_exists")
  }

  if rider == driver { return expect_refusal(reply, "422 same_person") }
  if @is_in_pool(rider) or @is_in_pool(driver) {
    return expect_refusal(reply, "422 party_is_stand_in")
  }

  @blocks[id] = people
  for known in @current.values() {
    if known.people() != people or known.is_closed(@now) { continue }
    if known.ending is some(ending) {
      shown = closing_time(scene.show(known.trip.name), sent_at, 0)
      @current[known.trip] = @ended(known, Ending { ..ending, closes_at: @now, shown })
    } else {
      @past.push(Conversation { ..known, cools_at: @now + @periods.cooling })
      @current[known.trip] = Conversation { ..known, stand_in: none }
    }
  }

  @expect_block(reply, 201, id)
}

fn Model.lift(edit self, id: Complaint) {
  @expect_block(scene.lift(id.name), 200, id)
  _ = @blocks.swap_remove(id)
}

fn Model.pass(edit self, hours: Int) {
  move_clock(1h * hours)
  now = @now + hours
  @now = now

  // A forgotten grant's number may still be cooling.
  @past.append(@current.values().filter(known => has_come(known.forget_at, now)))
  @current.retain((_, known) => not has_come(known.forget_at, now))
}

// If the pool is refused, the operator goes back to the last one.
fn Model.restart(edit self, pool: Pool, periods: Periods, hours: HoursStopped) {
  send_sigterm()
  @pass(hours)
  if pool.numbers.find_where(number => @knows(number)) is some(index) {
    scene.expect_pool_refused(pool.numbers, entry: index + 1)
  } else {
    @pool = pool
  }

  @periods = periods
  start(@settings())
}

fn Model.check_every_call(self) {
  live = @current.values().filter(known => not known.is_closed(@now))
  for caller in Person.all {
    for stand_in in [red, blue, bea, dan, eli] {
      callees =
        live.filter(known => known.stand_in == stand_in).filter_map(known => known.other(caller))
      expect callees.size <= 1 and not callees.any(callee => @are_blocked(caller, callee))
      expect scene.reached(caller.number, stand_in)
        == callees.first().map(callee => "{callee.number}")
    }
  }
}

fn Model.check_every_grant(self) {
  for trip in Trip.all { @expect_grant(scene.show(trip.name), 200, trip) }
}

fn Model.check_every_block(self) {
  for id in Complaint.all { @expect_block(scene.show_block(id.name), 200, id) }
}

fn agrees_with_model(actions: [Action]) {
  with_server(Model {}.settings(), () => {
    // Starting with a busy driver lets even a few actions run the pool out.
    var model = Model {}
    model.ask(:first, :a, :c)
    model.ask(:second, :b, :c)
    model.end(:first)

    for action in actions {
      match action {
        :ask(trip, rider, driver) => model.ask(trip, rider, driver)
        :change(trip, driver) => model.change(trip, driver)
        :end(trip) => model.end(trip)
        :reopen(trip) => model.reopen(trip)
        :withdraw(trip) => model.withdraw(trip)
        :block(id, rider, driver) => model.block(id, rider, driver)
        :lift(id) => model.lift(id)
        :pass(hours) => {
          model.pass(hours)
          wait(3s)  // for the cleanup to notice
        }
        :outrun_cleanup(hours) => model.pass(hours)
        :crash => {
          power_loss()
          start([])
        }
        :restart(pool, periods, hours) => model.restart(pool, periods, hours)
      }

      model.check_every_call()
      model.check_every_grant()
      model.check_every_block()
    }
  })
}

test "the server agrees with a plain list of conversations" (actions: Actions) {
  set_time_limit(120s)
  agrees_with_model(actions)
}

// Generated actions seldom come back to a number just as it's freed, so this asks every hour.
test "the server agrees with the model on what happens after any change of settings" {
  set_time_limit(120s)
  var actions: List<Action> = [
    :restart(each(Pool.all), each(Periods.all), 0),
    :reopen(:first),
    :change(:second, :d),
    :end(:second),
  ]

  for _ in 0..10 {
    actions.extend([:pass(1), :ask(:third, :a, :d), :ask(:third, :d, :c), :change(:third, :c)])
  }

  agrees_with_model(actions)
}

// The first trip's number is red or blue, so one of these pools moves it.
test "the server agrees with the model on when a number that a reopening left is free" {
  set_time_limit(120s)
  var actions: List<Action> = [
    :end(:second),
    :restart(:both, each(Periods.all), 3),
    :reopen(:first),
    :restart(each(:only_red, :only_blue), each(Periods.all), each(0, 1)),
    :reopen(:first),
    :restart(:both, :usual, 0),
  ]

  for _ in 0..8 { actions.extend([:ask(:third, :a, :d), :pass(1)]) }
  agrees_with_model(actions)
}

// Generated actions seldom leave someone on no trip, so this tries their number every hour.
test "the server agrees with the model on when it has forgotten someone" {
  set_time_limit(120s)
  periods = each(Periods.all)
  var actions: List<Action> = [:restart(:both, periods, 0), :change(:second, :d), :end(:second)]
  pool: Pool = each(:with_a_person, :with_drivers)
  for _ in 0..11 { actions.push(:restart(pool, periods, 1)) }
  agrees_with_model(actions + [:ask(:third, :a, :d), :ask(:first, :a, :b)])
}

// Generated actions seldom meet a grant that's waiting for the cleanup.
test "the server agrees with the model on each request as a grant's retention ends" {
  set_time_limit(120s)
  request: Action = each(
    :ask(:first, :a, :c),
    :ask(:first, :a, :d),
    :ask(:first, :b, :d),
    :change(:first, :d),
    :end(:first),
    :reopen(:first),
    :withdraw(:first),
  )

  // The first trip's grant is kept for six hours.
  agrees_with_model([:pass(3), :outrun_cleanup(each(2, 3)), request, :pass(1), request])
}

// Generated actions seldom come back to a number just as a block frees it, so this asks every hour.
test "the server agrees with the model on what follows a block" {
  set_time_limit(120s)

  // The first trip is lingering, reopened or closed, and the second is under way.
  var actions: List<Action> = [
    each(:crash, :reopen(:first), :pass(1)),
    :restart(:both, each(Periods.all), 0),
    :block(:first, :c, :a),
    :block(:other, :b, :c),
  ]

  for _ in 0..7 { actions.extend([:ask(:third, :d, :c), :pass(1)]) }
  again: List<Action> = [:reopen(:first), :change(:second, :c)]
  agrees_with_model(actions + again + [:lift(:first), :lift(:other)] + again)
}

// Generated actions seldom come back to a number just as a withdrawal frees it, so this asks every
// hour.
test "the server agrees with the model on what follows a withdrawal" {
  set_time_limit(120s)

  // The second trip is active, or has lost its number to a change of driver or a block.
  var actions: List<Action> = [
    :restart(each(:both, :only_red), each(Periods.all), 0),
    each(:crash, :change(:second, :a), :block(:other, :b, :c)),
    :pass(1),
    :withdraw(:second),
  ]

  for _ in 0..7 {
    actions.extend([:ask(:second, :d, :c), :ask(:third, :b, :d), :pass(1)])
  }

  agrees_with_model(actions)
}

// Generated actions seldom lift a block and come back to its trip with both numbers free.
test "the server agrees with the model on which number follows a lifted block" {
  set_time_limit(120s)
  var actions: List<Action> = [:pass(3), :block(:other, :b, :c), :lift(:other)]
  between: List<Action> = each(
    [:crash],
    [:pass(3)],
    [:block(:other, :c, :b), :lift(:other)],
    [
      :restart(each(:only_red, :only_blue), :usual, 0),
      :change(:second, :c),
      :restart(:both, :usual, 0),
    ],
    [:change(:second, :d), :change(:second, :c)],

    // The driver's numbers are both in use when he's first sent again.
    [
      :pass(3),
      :ask(:first, :a, :c),
      :ask(:third, :d, :c),
      :change(:second, :c),
      :withdraw(:first),
      :withdraw(:third),
      :pass(2),
    ],
  )

  again: List<Action> = each([:change(:second, :c)], [:end(:second), :reopen(:second)])
  agrees_with_model(actions + between + again)
}
