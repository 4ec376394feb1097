// What the scenes share. A scene runs the real server on a simulated network, disk and clock.
import json
import server/scenarios {
  Reply, TestClient, as_user, move_clock, program_is_running, send_sigterm, start_command, wait,
}
import ./main

pub const ann = "+14155550101"  // Ann and Bea are riders.
pub const bea = "+14155550102"
pub const dan = "+14155550201"  // Dan and Eli are drivers.
pub const eli = "+14155550202"

pub const red = "+14155550901"  // Red and blue are stand-ins.
pub const blue = "+14155550902"

pub const dispatch_token = "dispatch-token-for-tests"
pub const phone_token = "phone-system-token-for-tests"

pub const usual_settings: List<Text> = [
  "DISPATCH_TOKENS=dispatch:{dispatch_token}",
  "PHONE_TOKENS=phones:{phone_token}",
  "POOL={red}",
]

// The pool is just red, unless a scene gives another. The large one has 30, with red and blue.
pub const two_numbers = "POOL={red},{blue}"
pub const large_pool = "POOL={List.filled_by(30, n => "+14155550{900 + n}").join(",")}"

pub fn with_server(settings: [Text] = [], steps: fn()) {
  scenarios.run(main.main, settings: usual_settings + settings, steps)
}

pub fn bearer(name: Str, token: Str) -> TestClient {
  as_user(name).with_header("authorization", "Bearer {token}")
}

pub fn dispatcher() -> TestClient { bearer("dispatch", dispatch_token) }

pub fn keyed(key: Str, token: Str = dispatch_token) -> TestClient {
  bearer("dispatch", token).with_header("idempotency-key", key)
}

pub fn phone_system() -> TestClient { bearer("phones", phone_token) }

pub fn parties(rider: Str, driver: Str) -> Text {
  json.object().put("rider", rider).put("driver", driver).finish()
}

pub fn new_driver(driver: Str) -> Text { json.object().put("driver", driver).finish() }

pub fn ask(trip: Str, rider: Str, driver: Str, by: TestClient = dispatcher()) -> Reply {
  by.put("/grants/{trip}", parties(rider, driver))
}

// Opens a grant, and returns its stand-in.
pub fn granted(trip: Str, rider: Str, driver: Str) -> Text {
  reply = ask(trip, rider, driver)
  expect reply.status() == 201
  reply.text_at("stand_in")
}

pub fn whole(reply: Reply) -> Text { "{reply.status()} {reply.body}" }

// A refusal's status and code, as in "409 no_number_free".
pub fn refusal(reply: Reply) -> Text { "{reply.status()} {reply.text_at("error")}" }

pub fn dial(client: TestClient, caller: Str, stand_in: Str) -> Reply {
  client.post(
    "/calls/route",
    json.object().put("caller", caller).put("stand_in", stand_in).finish(),
  )
}

// Returns who the phone system is told to ring.
pub fn reached(caller: Str, stand_in: Str) -> Text? {
  reply = dial(phone_system(), caller, stand_in)
  if reply.status() != 200 {
    expect refusal(reply) == "404 no_route"
    return none
  }

  expect reply.text_at("caller_id") == stand_in
  reply.text_at("connect_to")
}

pub fn are_connected(rider: Str, driver: Str, stand_in: Str) -> Bool {
  reached(rider, stand_in) == driver and reached(driver, stand_in) == rider
}

pub fn are_cut_off(rider: Str, driver: Str, stand_in: Str) -> Bool {
  reached(rider, stand_in) is none and reached(driver, stand_in) is none
}

pub fn show(trip: Str) -> Reply { dispatcher().get("/grants/{trip}") }

pub fn end(trip: Str, by: TestClient = dispatcher()) -> Reply { by.post("/grants/{trip}/end", "") }

pub fn change_driver(trip: Str, driver: Str, by: TestClient = dispatcher()) -> Reply {
  by.put("/grants/{trip}/driver", new_driver(driver))
}

pub fn reopen(trip: Str, by: TestClient = dispatcher()) -> Reply {
  by.post("/grants/{trip}/reopen", "")
}

pub fn withdraw(trip: Str, by: TestClient = dispatcher()) -> Reply { by.delete("/grants/{trip}") }

pub fn block(id: Str, rider: Str, driver: Str, by: TestClient = dispatcher()) -> Reply {
  by.put("/blocks/{id}", parties(rider, driver))
}

pub fn show_block(id: Str) -> Reply { dispatcher().get("/blocks/{id}") }

pub fn lift(id: Str, by: TestClient = dispatcher()) -> Reply { by.delete("/blocks/{id}") }

// Every kind of write, on one trip and one block, for tests that draw them.
pub table Write | method: Str | path: Str           | body: Text {
  open          | "PUT"       | "/grants/t1"        | parties(ann, dan)
  open_for_bea  | "PUT"       | "/grants/t1"        | parties(bea, dan)
  send_dan      | "PUT"       | "/grants/t1/driver" | new_driver(dan)
  send_eli      | "PUT"       | "/grants/t1/driver" | new_driver(eli)
  end           | "POST"      | "/grants/t1/end"    | ""
  reopen        | "POST"      | "/grants/t1/reopen" | ""
  withdraw      | "DELETE"    | "/grants/t1"        | ""
  block         | "PUT"       | "/blocks/b1"        | parties(ann, dan)
  lift          | "DELETE"    | "/blocks/b1"        | ""
}

pub fn Write.send(self, client: TestClient) -> Reply { client.call(@method, @path, @body) }

// The cleanup doesn't notice at once when the clock is moved.
pub fn move_clock_and_clean_up(time: Duration) {
  move_clock(time)
  wait(5s)
}

// Stops the server, and checks that it won't start with this pool because of that entry.
pub fn expect_pool_refused(pool: [Text], entry: Int) {
  if program_is_running() { send_sigterm() }
  server = start_command("POOL={pool.join(",")}")
  expect server.wait_for_exit(1s) == 2
  expect server.stderr().contains("POOL: entry {entry} ") and server.stdout() == ""
  for number in pool { expect not server.stderr().contains(number[1..]) }
}
