// Runs generated actions on the server and on a plain model of the spec. The model keeps every
// conversation that there has ever been, and has no leases.
import server/scenarios { Reply, move_clock, power_loss, start, wait }
import ./main
import ./scene { ann, bea, blue, dan, eli, red, refusal, usual_settings }

with scenarios

table Person | number: Str {
  a          | ann
  b          | bea
  c          | dan
  d          | eli
}

type Trip = first | second | third
type Hours = Int where 1 <= it <= 3

type Action =
  | ask(Trip, Person, Person)
  | change(Trip, Person)
  | end(Trip)
  | reopen(Trip)
  | pass(Hours)
  | crash

type Actions = List<Action> where it.size <= 30

const pool: List<Text> = [red, blue]

// The model's time is in hours.
const periods: List<Text> = ["LINGER=1h", "COOLING=2h", "REOPEN_FOR=3h", "RETENTION=5h"]

data Conversation {
  trip: Trip,
  rider: Person,
  driver: Person,
  stand_in: Text?,
  stops_at: Int? = none,
}

fn Conversation.other(self, person: Person) -> Person? {
  if person == @rider { @driver } else if person == @driver { @rider } else { none }
}

type Model { now: Int = 0, current: Map<Trip, Conversation> = Map(), past: List<Conversation> = [] }

fn Model.is_free(self, wanted: Conversation, stand_in: Text) -> Bool {
  (@past + @current.values()).all(earlier => {
    if earlier.stand_in != stand_in { return true }
    if earlier.stops_at is some(time) and time + 2 <= @now { return true }
    [wanted.rider, wanted.driver].all(person => {
      other = earlier.other(person) else return true
      earlier.trip == wanted.trip and wanted.other(person) == other
    })
  })
}

fn Model.free_numbers(self, wanted: Conversation) -> List<Text> {
  pool.filter(stand_in => @is_free(wanted, stand_in))
}

// The server may pick any number that's free.
fn chosen(reply: Reply, free: [Text]) -> Text {
  expect free.has(reply.text_at("stand_in"))
  reply.text_at("stand_in")
}

fn expect_refusal(reply: Reply, expected: Str) { expect refusal(reply) == expected }

fn Model.ask(edit self, trip: Trip, rider: Person, driver: Person) {
  reply = scene.ask(trip.name, rider.number, driver.number)
  if @current.get(trip) is some(known) {
    expect reply.status() == if known.rider == rider and known.driver == driver { 200 } else { 409 }
    return
  }

  if rider == driver { return expect_refusal(reply, "422 same_person") }
  wanted = Conversation { trip, rider, driver, stand_in: none }
  free = @free_numbers(wanted)
  if free.is_empty() { return expect_refusal(reply, "409 no_number_free") }
  @current[trip] = Conversation { ..wanted, stand_in: chosen(reply, free) }
}

fn Model.change(edit self, trip: Trip, driver: Person) {
  reply = scene.change_driver(trip.name, driver.number)
  known = @current.get(trip) else return expect_refusal(reply, "404 no_grant")
  if known.stops_at is not none { return expect_refusal(reply, "409 trip_ended") }
  if known.rider == driver { return expect_refusal(reply, "422 same_person") }
  if known.driver == driver and known.stand_in is some(stand_in) {
    expect reply.text_at("stand_in") == stand_in
    return
  }

  @past.push(Conversation { ..known, stops_at: @now })
  var wanted = Conversation { ..known, driver, stand_in: none }
  free = @free_numbers(wanted)
  expect reply.text_at("status") == if free.is_empty() { "needs_number" } else { "active" }
  if not free.is_empty() { wanted.stand_in = chosen(reply, free) }
  @current[trip] = wanted
}

fn Model.end(edit self, trip: Trip) {
  reply = scene.end(trip.name)
  edit known = @current.get(trip) else return expect_refusal(reply, "404 no_grant")
  expect reply.status() == 200
  if known.stops_at is none { known.stops_at = @now + 1 }
}

fn Model.reopen(edit self, trip: Trip) {
  reply = scene.reopen(trip.name)
  known = @current.get(trip) else return expect_refusal(reply, "404 no_grant")
  if known.stops_at is none { return expect_refusal(reply, "409 trip_not_ended") }
  free = @free_numbers(known)
  if free.is_empty() { return expect_refusal(reply, "409 no_number_free") }
  stand_in = chosen(reply, free)
  if known.stand_in is some(last) and free.has(last) { expect stand_in == last }
  @past.push(known)
  @current[trip] = Conversation { ..known, stand_in, stops_at: @now + 3 }
}

fn Model.pass(edit self, hours: Hours) {
  move_clock(1h * hours)
  wait(3s)  // for the cleanup to notice
  now = @now + hours
  @now = now
  @current.retain((_, known) => not (known.stops_at is some(time) and time + 5 <= now))
}

fn Model.check_every_call(self) {
  live = @current.values().filter(known => not (known.stops_at is some(time) and time <= @now))
  for caller in Person.all {
    for stand_in in pool {
      callees =
        live.filter(known => known.stand_in == stand_in).filter_map(known => known.other(caller))
      expect callees.size <= 1
      expect scene.reached(caller.number, stand_in)
        == callees.first().map(callee => "{callee.number}")
    }
  }
}

test "the server agrees with a plain list of conversations" (actions: Actions) {
  set_time_limit(120s)
  scenarios.run(main.main, settings: usual_settings + periods, () => {
    // Starting with a busy driver lets even a few actions run the pool out.
    var model = Model {}
    model.ask(:first, :a, :c)
    model.ask(:second, :b, :c)
    model.end(:first)

    for action in actions {
      match action {
        :ask(trip, rider, driver) => model.ask(trip, rider, driver)
        :change(trip, driver) => model.change(trip, driver)
        :end(trip) => model.end(trip)
        :reopen(trip) => model.reopen(trip)
        :pass(hours) => model.pass(hours)
        :crash => {
          power_loss()
          start([])
        }
      }

      model.check_every_call()
    }
  })
}
