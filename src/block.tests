// Dispatch blocks two people from reaching each other.
import json
import tasks
import time
import server/scenarios { checkpoint, kill, move_clock, power_loss, start, wait }
import ./scene {
  ann, are_connected, are_cut_off, ask, bea, block, blue, change_driver, dan, dispatcher, eli, end,
  expect_pool_refused, granted, lift, parties, phone_system, reached, red, refusal, reopen, show,
  show_block, two_numbers, whole, with_server,
}

with scenarios

test "a block is kept until it's lifted, even after a crash, and then its id is free" {
  with_server(() => {
    expect whole(block("b1", ann, dan)) == `201 {"block":"b1","trips":[]}`
    kill()
    start([])
    for reply in [show_block("b1"), block("b1", ann, dan), block("b1", dan, ann)] {
      expect whole(reply) == `200 {"block":"b1","trips":[]}`
    }

    for (rider, driver) in [(ann, eli), (bea, dan), (ann, ann), (ann, red)] {
      expect refusal(block("b1", rider, driver)) == "409 block_exists"
    }

    expect whole(lift("b1")) == `200 {"block":"b1","trips":[]}`
    kill()
    start([])
    expect refusal(show_block("b1")) == "404 no_block" and refusal(lift("b1")) == "404 no_block"
    expect block("b1", bea, eli).status() == 201
  })
}

test "a block lists the two's trips that haven't ended, in byte order" {
  pool = ["+14155550903", "+14155550904", "+14155550905", "+14155550906", "+14155550907"]
  with_server(["POOL={red},{blue},{pool.join(",")},+14155550908,+14155550909"], () => {
    for trip in ["t9", "t10", "reopened", "replaced"] { _ = granted(trip, ann, dan) }
    for trip in ["%C3%A9", "Z", "t1"] { _ = granted(trip, dan, ann) }
    _ = granted("other", ann, eli)
    _ = end("reopened")
    _ = reopen("reopened")
    _ = change_driver("replaced", eli)

    expect block("b1", ann, dan).json_at("trips") == `["Z","t1","t10","t9","é"]`
    _ = end("t10")
    expect show_block("b1").json_at("trips") == `["Z","t1","t9","é"]`
    _ = change_driver("t9", bea)
    expect lift("b1").json_at("trips") == `["Z","t1","é"]`
  })
}

test "a block needs two different, well-formed numbers, and only dispatch may use one" {
  with_server(() => {
    since = checkpoint()
    body = parties(bea, eli)
    replies = [
      (block("t1", bea, eli), `201 {"block":"t1","trips":[]}`),
      (block("t1", bea, dan), "409 block_exists"),
      (block("b2", bea, bea), "422 same_person"),
      (block("b2", red, red), "422 same_person"),
      (block("b2", bea, red), "422 party_is_stand_in"),
      (block("b2", red, bea), "422 party_is_stand_in"),
      (dispatcher().put("/blocks/b2", "\{\"rider\":\"{bea}\"}"), "400 bad_request"),
      (block("b2", "{bea}x", dan), "400 bad_request"),
      (show_block("b2"), "404 no_block"),
      (phone_system().put("/blocks/t1", body), "403 forbidden"),
      (phone_system().get("/blocks/t1"), "403 forbidden"),
      (phone_system().delete("/blocks/t1"), "403 forbidden"),
      (show_block("t1"), `200 {"block":"t1","trips":[]}`),
      (lift("t1"), `200 {"block":"t1","trips":[]}`),
    ]

    for (reply, expected) in replies {
      expect (if reply.status() < 300 { whole(reply) } else { refusal(reply) }) == expected
      for number in [bea, dan, eli] { expect not reply.contains(number[1..]) }
    }

    for number in [bea, dan, eli] { expect since.places_reached(number[1..]).is_empty() }
  })
}

test "two people who are blocked get no new grant, and a block's id isn't a trip's" {
  with_server(() => {
    expect whole(block("t1", bea, eli)) == `201 {"block":"t1","trips":[]}`
    expect refusal(ask("t1", bea, eli)) == "409 blocked"
    expect refusal(ask("t1", eli, bea)) == "409 blocked"
    expect granted("t1", bea, dan) == red

    // Bea's only number is now in use.
    expect refusal(ask("t2", bea, eli)) == "409 blocked"
    expect refusal(ask("t1", bea, eli)) == "409 grant_exists"
    expect lift("t1").status() == 200 and are_connected(bea, dan, red)
    expect refusal(ask("t2", bea, eli)) == "409 no_number_free"
  })
}

test "a rider's driver can be changed to anyone but someone who's blocked" {
  with_server(() => {
    _ = granted("t1", ann, dan)
    start([two_numbers])
    _ = block("b1", ann, dan)
    expect refusal(change_driver("t1", dan)) == "409 blocked"
    changed = change_driver("t1", eli)
    expect changed.text_at("status") == "active" and changed.text_at("stand_in") == blue
    expect show_block("b1").json_at("trips") == "[]"
    expect refusal(change_driver("t1", dan)) == "409 blocked"
    expect reached(ann, blue) == eli

    expect granted("t2", bea, dan) == blue
    expect block("b2", bea, eli).status() == 201 and lift("b2").status() == 200
    expect are_connected(ann, eli, blue) and are_connected(bea, dan, blue)
  })
}

test "when a blocked driver is refused, it's the old one who lingers and is reopened" {
  with_server(() => {
    _ = granted("t1", ann, dan)
    _ = block("b1", ann, eli)
    expect refusal(change_driver("t1", eli)) == "409 blocked"
    ended = end("t1")
    expect ended.text_at("status") == "lingering" and ended.text_at("stand_in") == red
    reopened = reopen("t1")
    expect reopened.text_at("status") == "reopened" and reopened.text_at("stand_in") == red
    expect reached(ann, red) == dan and reached(eli, red) is none
  })
}

test "a grant isn't reopened until its people's last block is lifted" {
  with_server(["LINGER=0s"], () => {
    _ = granted("t1", ann, dan)
    closed = end("t1")
    _ = block("b1", ann, dan)
    _ = block("b2", dan, ann)
    expect refusal(change_driver("t1", dan)) == "409 trip_ended"
    for id in ["b1", "b2"] {
      expect refusal(reopen("t1")) == "409 blocked"
      expect whole(ask("t1", ann, dan)) == whole(closed)
      _ = lift(id)
    }

    expect are_cut_off(ann, dan, red)
    expect reopen("t1").status() == 200 and are_connected(ann, dan, red)
  })
}

test "a block closes an ended trip's grant, and takes the number of one that's under way" {
  with_server([two_numbers], () => {
    _ = granted("t1", ann, dan)
    _ = end("t1")
    _ = reopen("t1")
    _ = granted("t2", dan, ann)
    wait(1s)
    sent_at = checkpoint().at
    expect whole(block("b1", ann, dan)) == `201 {"block":"b1","trips":["t2"]}`
    answered_at = checkpoint().at

    for _ in 0..2 {
      expect show("t1").text_at("status") == "closed"
      expect time.parse(show("t1").text_at("closes_at")) is some(closed_at)
        and sent_at <= closed_at.ms() <= answered_at
      for reply in [show("t2"), ask("t2", dan, ann)] {
        expect whole(reply)
          == `200 {"trip":"t2","status":"needs_number","stand_in":null,"closes_at":null}`
      }

      expect are_cut_off(ann, dan, red) and are_cut_off(ann, dan, blue)
      expect refusal(reopen("t1")) == "409 blocked"
      expect refusal(ask("t3", ann, dan)) == "409 blocked"
      expect refusal(reopen("t2")) == "409 trip_not_ended"
      kill()
      start([])
    }
  })
}

test "a number that a block stops cools from the first block" {
  with_server(["COOLING=3s"], () => {
    _ = granted("t1", ann, dan)
    if each(true, false) {
      _ = end("t1")
      _ = reopen("t1")
    }

    _ = block("b1", ann, dan)
    cut_off = show("t1")
    wait(2s)
    expect refusal(ask("t2", ann, eli)) == "409 no_number_free"
    expect refusal(ask("t3", bea, dan)) == "409 no_number_free"
    expect block("b1", ann, dan).status() == 200 and block("b2", ann, dan).status() == 201
    expect show("t1").body == cut_off.body

    wait(2s)
    expect granted("t2", ann, eli) == red and reached(dan, red) is none
    expect granted("t3", bea, dan) == red
  })
}

test "two people are blocked until their last block is lifted, which connects nobody by itself" {
  with_server(() => {
    _ = granted("t1", ann, dan)
    expect block("b1", ann, dan).status() == 201 and block("b2", dan, ann).status() == 201
    expect block("b1", dan, ann).status() == 200
    expect refusal(block("b1", ann, eli)) == "409 block_exists"
    expect whole(lift("b1")) == `200 {"block":"b1","trips":["t1"]}`
    expect refusal(change_driver("t1", dan)) == "409 blocked"

    expect lift("b2").status() == 200
    expect show("t1").text_at("status") == "needs_number" and are_cut_off(ann, dan, red)
    changed = change_driver("t1", dan)
    expect changed.text_at("status") == "active" and changed.text_at("stand_in") == red
    expect are_connected(ann, dan, red)
    expect refusal(show_block("b1")) == "404 no_block" and refusal(lift("b1")) == "404 no_block"
  })
}

test "a trip that's ended under a block lingers with no number, until another block closes it" {
  with_server(() => {
    _ = granted("t1", ann, dan)
    _ = block("b1", ann, dan)
    ended = end("t1")
    expect ended.text_at("status") == "needs_number" and ended.is_time_near("closes_at", 10m)
    expect whole(block("b1", ann, dan)) == `200 {"block":"b1","trips":[]}`
    expect show("t1").body == ended.body

    _ = block("b2", ann, dan)
    expect show("t1").text_at("status") == "closed"
  })
}

test "setting the clock back doesn't connect two people who are blocked" {
  with_server(() => {
    _ = granted("t1", ann, dan)
    _ = end("t1")
    move_clock(each(1m, 1h))  // The block closes the grant, or finds it closed.
    _ = block("b1", ann, dan)
    move_clock(-2h)
    expect are_cut_off(ann, dan, red)
  })
}

test "a block that's made with the clock set back leaves a later trip's number alone" {
  with_server(() => {
    _ = granted("t1", ann, dan)
    _ = end("t1")
    move_clock(25h)
    _ = granted("t2", ann, eli)
    move_clock(-25h)
    expect block("b1", ann, dan).status() == 201
    expect show("t1").text_at("status") == "closed"
    expect are_connected(ann, eli, red) and reached(dan, red) is none
  })
}

test "whatever fails, a block is made whole or not at all" {
  with_server([two_numbers], () => {
    _ = granted("t1", ann, dan)
    _ = end("t1")
    _ = granted("t2", dan, ann)
    reply = simulate(() => block("b1", ann, dan))
    power_loss()
    start([])

    if show_block("b1").status() == 200 {
      expect are_cut_off(ann, dan, red) and are_cut_off(ann, dan, blue)
      expect show("t2").text_at("status") == "needs_number"
    } else {
      expect reply.end is not :status(201)
      expect are_connected(ann, dan, red) and are_connected(ann, dan, blue)
    }
  })
}

test "when a block races a new trip, a reopening and a change of driver, none connects the two" {
  pool = [red, blue, "+14155550903", "+14155550904"]
  with_server(["POOL={pool.join(",")}", "LINGER=0s"], () => {
    _ = granted("t1", ann, dan)
    _ = end("t1")
    _ = granted("t2", ann, eli)
    (made, reopened, changed, asked) = simulate(
      only: [],
      () => tasks.all(
        () => block("b1", ann, dan),
        () => reopen("t1"),
        () => change_driver("t2", dan),
        () => ask("t3", dan, ann),
      ),
    )

    expect [reopened, changed, asked].all(
      reply => reply.status() < 300 or refusal(reply) == "409 blocked"
    )

    // Each trip that came first is listed, and is left with no number.
    var trips = List<Text>()
    if changed.status() == 200 { trips.push("t2") }
    if asked.status() == 201 { trips.push("t3") }
    expect made.status() == 201 and made.json_at("trips") == json.encode(trips)
    for trip in trips { expect show(trip).text_at("status") == "needs_number" }
    expect show("t1").text_at("status") == "closed"
    for stand_in in pool {
      expect reached(ann, stand_in) != dan and reached(dan, stand_in) is none
    }
  })
}

test "a block outlasts its grants, and keeps both numbers out of the pool until it's lifted" {
  with_server(["COOLING=1s", "RETENTION=3s"], () => {
    _ = granted("t1", ann, dan)
    _ = end("t1")
    _ = block("b1", ann, dan)
    wait(2s)
    expect show("t1").text_at("status") == "closed"
    wait(2s)
    expect refusal(show("t1")) == "404 no_grant"
    expect refusal(ask("t1", ann, dan)) == "409 blocked"

    expect_pool_refused([red, dan], entry: 2)
    expect_pool_refused([ann, red, dan], entry: 1)
    start(["POOL={red}"])
    expect lift("b1").status() == 200
    start(["POOL={red},{dan}"])
    expect refusal(block("b1", ann, dan)) == "422 party_is_stand_in"
  })
}

test "someone whose number has left the pool can be blocked while a grant still shows it" {
  with_server(() => {
    _ = granted("t1", ann, dan)
    start(["POOL={blue}"])
    expect block("b1", ann, red).status() == 201
    expect are_connected(ann, dan, red)
    expect_pool_refused([blue, red], entry: 2)
  })
}

// Leaves the trip under way with no number, and returns the one that it had.
fn block_and_lift(trip: Str, rider: Str, driver: Str) -> Text {
  stand_in = granted(trip, rider, driver)
  expect block(trip, rider, driver).status() == 201 and lift(trip).status() == 200
  stand_in
}

test "a reopening gets the number that a block took, and leaves the other free" {
  with_server(() => {
    _ = block_and_lift("t1", ann, dan)
    _ = end("t1")
    start([two_numbers])
    reopened = reopen("t1")
    expect reopened.text_at("status") == "reopened" and reopened.text_at("stand_in") == red
    expect are_connected(ann, dan, red)
    expect granted("t2", ann, eli) == blue
  })
}

test "among 30 numbers, 40 pairs each get back the one that a block took, even once it has cooled" {
  set_time_limit(120s)
  pool = List.filled_by(30, n => "+14155550{900 + n}")
  periods: List<Text> = each([], ["LINGER=0s", "COOLING=1s"])
  has_ended = each(true, false)
  with_server(["POOL={pool.join(",")}"] + periods, () => {
    taken = List.filled_by(40, n => block_and_lift("t{n}", "+4410{n}", "+4420{n}"))
    if has_ended {
      for n in 0..40 { _ = end("t{n}") }
    }

    wait(3s)
    for n, stand_in in taken {
      reply = if has_ended { reopen("t{n}") } else { change_driver("t{n}", "+4420{n}") }
      expect reply.text_at("status") == if has_ended { "reopened" } else { "active" }
      expect reply.text_at("stand_in") == stand_in
    }
  })
}

test "a reopening doesn't take the number that a block took back from a later trip" {
  with_server(["COOLING=1s"], () => {
    _ = block_and_lift("t1", ann, dan)
    _ = end("t1")
    wait(2s)
    expect granted("t2", ann, eli) == red
    expect refusal(reopen("t1")) == "409 no_number_free"

    start([two_numbers])
    expect reopen("t1").text_at("stand_in") == blue
    expect reached(ann, red) == eli and reached(dan, red) is none
  })
}
