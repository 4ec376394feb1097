// Draws the ids of trips and blocks, since dispatch chooses them and they have to get through a
// path.
import server/scenarios
import ./scene {
  ann, are_connected, bea, dan, dispatcher, eli, end, granted, new_driver, parties, refusal, show,
  two_numbers, with_server,
}

with scenarios

// What a path could take for something else.
table Mark | text: Str {
  slash    | "/"
  escape   | "%2F"
  dot      | "."
  others   | "\\;?#+= "
  route    | "/driver"
}

type Piece = mark(Mark) | text(Text)

// With an empty id, the path would be none of these routes'.
type Pieces = List<Piece> where not id_from(it).is_empty()

fn id_from(pieces: [Piece]) -> Text {
  var id = ""
  for piece in pieces {
    match piece {
      :mark(mark) => id.add(mark.text)
      :text(text) => id.add(text)
    }
  }

  id
}

const separators = ascii_set("/\\;")

// The few ids that are refused, mostly because a proxy could read them as another path.
fn expected_refusal(id: Str) -> Str? {
  if id.bytes.any(byte => byte < ' ' or byte == 127) { return "400 odd_path" }
  if id.split_in(separators).any(part => part == "." or part == "..") { return "400 odd_path" }
  if id == "\u{FFFD}" { return "404 not_found" }  // The library never takes this as a segment.
  if id.size > 200 { "404 not_found" } else { none }
}

const fay = "+14155550203"  // a third driver

// A request to each of dispatch's routes, in an order in which they all succeed.
table Request     | method: Str | under: Str | action: Str | body: Text        | status: Int {
  open_by_mistake | "PUT"       | "grants"   | ""          | parties(bea, fay) | 201
  withdraw        | "DELETE"    | "grants"   | ""          | ""                | 200
  open            | "PUT"       | "grants"   | ""          | parties(ann, dan) | 201
  change_driver   | "PUT"       | "grants"   | "/driver"   | new_driver(eli)   | 200
  end             | "POST"      | "grants"   | "/end"      | ""                | 200
  reopen          | "POST"      | "grants"   | "/reopen"   | ""                | 200
  show            | "GET"       | "grants"   | ""          | ""                | 200
  block           | "PUT"       | "blocks"   | ""          | parties(ann, dan) | 201
  show_block      | "GET"       | "blocks"   | ""          | ""                | 200
  lift            | "DELETE"    | "blocks"   | ""          | ""                | 200
}

fn Request.check(self, id: Str) {
  path = "/{@under}/{id.percent_encode()}{@action}"
  reply = dispatcher().call(@method, path, @body)
  if expected_refusal(id) is some(expected) {
    // The library checks a path's length first.
    expect refusal(reply) == if path.size > 4096 { "414 long_address" } else { expected }
  } else {
    expect reply.status() == @status
    expect reply.text_at(if @under == "grants" { "trip" } else { "block" }) == id
  }
}

fn check_id(id: Str) {
  with_server([two_numbers], () => {
    for request in Request.all { request.check(id) }
    if expected_refusal(id) is none {
      expect are_connected(ann, eli, show(id.percent_encode()).text_at("stand_in"))
    }
  })
}

test "each route takes any trip's id as it is" (pieces: Pieces) {
  set_time_limit(120s)
  check_id(id_from(pieces))
}

test "each route takes a trip's id at the edge of what's allowed" {
  check_id(each("x", "a/b", "a//b/", "...", "a\\b;c", "/".repeat(200)))
}

test "each route refuses a trip's id that isn't allowed" {
  check_id(
    each("..", "a/./b", ".\\;", "a;..", "a\tb", "\u{FFFD}", "/".repeat(201), "x".repeat(4084))
  )
}

test "a trip's id may have slashes" {
  with_server([two_numbers], () => {
    stand_in = granted("gid:%2F%2Frides%2FTrip%2F1", ann, dan)
    expect are_connected(ann, dan, stand_in)
    expect end("gid:%2F%2Frides%2FTrip%2F1").text_at("trip") == "gid://rides/Trip/1"
  })
}
