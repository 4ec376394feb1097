// Draws the ids of trips and blocks, since dispatch chooses them and they have to get through a
// path.
import server/scenarios
import ./scene {
  ann, are_connected, bea, dan, eli, end, granted, refusal, two_numbers, with_server,
}

with scenarios

// What a path could take for something else.
table Mark | text: Str {
  slash    | "/"
  escape   | "%2F"
  dot      | "."
  others   | "\\;?#+= "
  route    | "/driver"
}

type Piece = mark(Mark) | text(Text)

// With an empty id, the path would be none of these routes'.
type Pieces = List<Piece> where not id_from(it).is_empty()

fn id_from(pieces: [Piece]) -> Text {
  var id = ""
  for piece in pieces {
    match piece {
      :mark(mark) => id.add(mark.text)
      :text(text) => id.add(text)
    }
  }

  id
}

const separators = ascii_set("/\\;")

// The few ids that are refused, mostly because a proxy could read them as another path.
fn expected_refusal(id: Str) -> Str? {
  if id.bytes.any(byte => byte < ' ' or byte == 127) { return "400 odd_path" }
  if id.split_in(separators).any(part => part == "." or part == "..") { return "400 odd_path" }
  if id == "\u{FFFD}" { return "404 not_found" }  // The library never takes this as a segment.
  if id.size > 200 { "404 not_found" } else { none }
}

fn check_id(id: Str) {
  with_server([two_numbers], () => {
    trip = id.percent_encode()
    replies = [
      scene.ask(trip, bea, "+14155550203"),
      scene.withdraw(trip),
      scene.ask(trip, ann, dan),
      scene.change_driver(trip, eli),
      scene.end(trip),
      scene.reopen(trip),
      scene.show(trip),
      scene.block(trip, ann, dan),
      scene.show_block(trip),
      scene.lift(trip),
    ]

    if expected_refusal(id) is some(expected) {
      for i, action in ["", "", "", "/driver", "/end", "/reopen", "", "", "", ""] {
        // The library checks a path's length first. A block's is as long as its trip's.
        is_too_long = "/grants/{trip}{action}".size > 4096
        expect refusal(replies[i]) == if is_too_long { "414 long_address" } else { expected }
      }

      return
    }

    expect replies.map(reply => reply.status())
      == [201, 200, 201, 200, 200, 200, 200, 201, 200, 200]
    for reply in replies[..7] { expect reply.text_at("trip") == id }
    for reply in replies[7..] { expect reply.text_at("block") == id }
    expect are_connected(ann, eli, replies[6].text_at("stand_in"))
  })
}

test "each route takes any trip's id as it is" (pieces: Pieces) {
  set_time_limit(120s)
  check_id(id_from(pieces))
}

test "each route takes a trip's id at the edge of what's allowed" {
  check_id(each("x", "a/b", "a//b/", "...", "a\\b;c", "/".repeat(200)))
}

test "each route refuses a trip's id that isn't allowed" {
  check_id(
    each("..", "a/./b", ".\\;", "a;..", "a\tb", "\u{FFFD}", "/".repeat(201), "x".repeat(4084))
  )
}

test "a trip's id may have slashes" {
  with_server([two_numbers], () => {
    stand_in = granted("gid:%2F%2Frides%2FTrip%2F1", ann, dan)
    expect are_connected(ann, dan, stand_in)
    expect end("gid:%2F%2Frides%2FTrip%2F1").text_at("trip") == "gid://rides/Trip/1"
  })
}
