import json
import tasks
import server/scenarios {
  anonymous, checkpoint, kill, move_clock, power_loss, run_command, set_disk_fault, start,
  stored_rows, wait,
}
import server/two_worlds
import ./scene {
  ann, are_connected, are_cut_off, ask, bea, bearer, blue, change_driver, dan, dial, dispatch_token,
  dispatcher, eli, end, granted, parties, phone_system, reached, red, refusal, reopen, show,
  two_numbers, usual_settings, whole, with_server,
}

with scenarios

test "a trip has one grant, even after a crash" {
  with_server([two_numbers], () => {
    stand_in = granted("t1", ann, dan)
    kill()
    start([])
    again = ask("t1", ann, dan)
    expect again.status() == 200 and again.text_at("stand_in") == stand_in
    expect ask("t1", bea, dan).status() == 409
    expect ask("t1", ann, eli).status() == 409
  })
}

test "a grant needs two different, well-formed numbers" {
  with_server([two_numbers], () => {
    expect refusal(ask("t1", ann, ann)) == "422 same_person"
    expect refusal(ask("t1", ann, red)) == "422 party_is_stand_in"
    expect refusal(ask("t1", red, dan)) == "422 party_is_stand_in"
    misspelled = ask("t1", "415 555 0101", dan)
    expect misspelled.status() == 400 and not misspelled.contains("0101")
  })
}

test "a stranger can't ask for a grant, or where a call goes" {
  with_server([two_numbers], () => {
    for client in [anonymous(), bearer("stranger", "a-token-that-nobody-issued")] {
      expect client.put("/grants/t1", parties(ann, dan)).status() == 401
      expect dial(client, ann, red).status() == 401
    }
  })
}

test "the phone system can't use dispatch's routes" {
  with_server([two_numbers], () => {
    expect phone_system().put("/grants/t1", parties(ann, dan)).status() == 403
    expect phone_system().get("/grants/t1").status() == 403
    expect phone_system().put("/grants/t1/driver", `{"driver":"+14155550202"}`).status() == 403
    expect phone_system().post("/grants/t1/end", "").status() == 403
    expect phone_system().post("/grants/t1/reopen", "").status() == 403
  })
}

test "dispatch can't ask where a call goes, even if its token is in both lists" {
  with_server([two_numbers], () => {
    stand_in = granted("t1", ann, dan)
    expect dial(dispatcher(), ann, stand_in).status() == 403
    start(["PHONE_TOKENS=phones:{dispatch_token}"])
    expect dial(dispatcher(), ann, stand_in).status() == 403
  })
}

test "a pool that has run out for one person still serves the others" {
  with_server([two_numbers], () => {
    expect granted("t1", ann, dan) != granted("t2", ann, dan)
    expect refusal(ask("t3", bea, dan)) == "409 no_number_free"
    expect refusal(ask("t3", ann, eli)) == "409 no_number_free"
    expect refusal(ask("t3", dan, eli)) == "409 no_number_free"  // Dan is the rider here.
    expect granted("t3", bea, eli) != granted("t4", bea, eli)
  })
}

test "when three trips race for a driver's two numbers, each number goes to one" {
  with_server([two_numbers], () => {
    riders = [ann, bea, eli]
    replies = simulate(only: [], () => tasks.map_index(3, i => ask("t{i}", riders[i], dan)))
    expect replies.map(reply => reply.status()).sorted() == [201, 201, 409]
    won = replies.filter(reply => reply.status() == 201)
    expect won[0].text_at("stand_in") != won[1].text_at("stand_in")
  })
}

test "one stand-in carries two conversations without crossing them" {
  with_server(() => {
    expect granted("t1", ann, dan) == red
    expect reached(bea, red) is none and reached(ann, blue) is none
    expect granted("t2", bea, eli) == red
    expect are_connected(ann, dan, red) and are_connected(bea, eli, red)
  })
}

test "a number that leaves the pool keeps its conversations, and gets no new ones" {
  with_server(() => {
    _ = granted("t1", ann, dan)
    start(["POOL={blue}"])
    expect are_connected(ann, dan, red)
    expect granted("t2", bea, eli) == blue
    expect refusal(ask("t3", bea, eli)) == "409 no_number_free"
  })
}

test "a grant lingers for ten minutes after its trip, however often that's ended" {
  with_server([two_numbers], () => {
    stand_in = granted("t1", ann, dan)
    expect show("t1").text_at("status") == "active"
    ended = end("t1")
    expect ended.text_at("status") == "lingering"

    move_clock(9m)
    expect are_connected(ann, dan, stand_in)
    expect end("t1").body == ended.body

    move_clock(1m)
    expect are_cut_off(ann, dan, stand_in)
    expect show("t1").text_at("status") == "closed" and show("t1").json_at("stand_in") == "null"
  })
}

test "a number cools for a day for both parties, even when the pool has run out" {
  with_server(() => {
    _ = granted("t1", ann, dan)
    _ = end("t1")
    start(["COOLING=1s"])  // This applies to later endings alone.

    move_clock(24h + 9m)
    expect refusal(ask("t2", ann, eli)) == "409 no_number_free"
    expect refusal(ask("t2", bea, dan)) == "409 no_number_free"
    expect refusal(ask("t2", ann, dan)) == "409 no_number_free"

    move_clock(1m)
    expect granted("t2", ann, eli) == red
    expect are_connected(ann, eli, red) and reached(dan, red) is none
  })
}

test "setting the clock back doesn't cross two conversations" {
  with_server(() => {
    _ = granted("t1", ann, dan)
    _ = end("t1")
    move_clock(25h)
    _ = granted("t2", ann, eli)
    move_clock(-25h)
    expect are_connected(ann, eli, red) and reached(dan, red) is none

    start([two_numbers])
    expect reopen("t1").text_at("stand_in") == blue
    expect are_connected(ann, eli, red) and are_connected(ann, dan, blue)
  })
}

test "a trip that has no grant isn't found" {
  with_server([two_numbers], () => {
    for reply in [show("t1"), change_driver("t1", dan), end("t1"), reopen("t1")] {
      expect refusal(reply) == "404 no_grant"
    }
  })
}

test "a grant follows its driver, and the old driver is cut off at once" {
  with_server([two_numbers], () => {
    first = granted("t1", ann, dan)
    second = change_driver("t1", eli).text_at("stand_in")
    expect are_connected(ann, eli, second) and are_cut_off(ann, dan, first)
    expect reached(dan, second) is none
    expect change_driver("t1", eli).text_at("stand_in") == second

    move_clock(23h)
    expect refusal(ask("t2", ann, bea)) == "409 no_number_free"
    move_clock(1h)
    expect granted("t2", ann, bea) == first
  })
}

test "a driver is replaced even when the pool has run out, and a retry finds a number later" {
  with_server(() => {
    _ = granted("t1", ann, dan)
    changed = change_driver("t1", eli)
    expect changed.text_at("status") == "needs_number" and changed.json_at("stand_in") == "null"
    expect are_cut_off(ann, dan, red) and reached(eli, red) is none

    move_clock(24h)
    expect change_driver("t1", eli).text_at("status") == "active"
    expect are_connected(ann, eli, red)
  })
}

test "a driver who comes back to a trip can carry on the same conversation" {
  with_server([two_numbers], () => {
    first = granted("t1", ann, dan)
    second = change_driver("t1", eli).text_at("stand_in")
    expect change_driver("t1", dan).text_at("stand_in") == first
    expect are_connected(ann, dan, first) and are_cut_off(ann, eli, second)
  })
}

test "a change of driver that's refused leaves the grant working" {
  with_server([two_numbers], () => {
    stand_in = granted("t1", ann, dan)
    expect refusal(change_driver("t1", ann)) == "422 same_person"
    expect refusal(change_driver("t1", blue)) == "422 party_is_stand_in"
    _ = end("t1")
    expect refusal(change_driver("t1", eli)) == "409 trip_ended"
    expect are_connected(ann, dan, stand_in)
  })
}

test "a grant reopens for a day, with its last driver and its last number" {
  with_server([two_numbers], () => {
    _ = granted("t1", ann, dan)
    stand_in = change_driver("t1", eli).text_at("stand_in")
    expect refusal(reopen("t1")) == "409 trip_not_ended"
    _ = end("t1")

    move_clock(each(1m, 1h, 72h))  // It's lingering, cooling or long closed.
    reopened = reopen("t1")
    expect reopened.text_at("status") == "reopened" and reopened.text_at("stand_in") == stand_in
    expect end("t1").body == reopened.body

    move_clock(23h)
    expect are_connected(ann, eli, stand_in)
    move_clock(1h)
    expect are_cut_off(ann, eli, stand_in)
  })
}

test "a reopened grant never takes its number back from a later trip" {
  with_server(() => {
    _ = granted("t1", ann, dan)
    _ = end("t1")
    move_clock(25h)
    _ = granted("t2", bea, dan)
    expect refusal(reopen("t1")) == "409 no_number_free"

    start([two_numbers])
    expect reopen("t1").text_at("stand_in") == blue
    expect are_connected(ann, dan, blue) and are_connected(bea, dan, red)
    expect reached(ann, red) is none
  })
}

fn skip(time: Duration) {
  move_clock(time)
  wait(5s)  // for the cleanup to notice
}

test "leases are forgotten once they've cooled, and a grant 90 days after it closes" {
  with_server([two_numbers], () => {
    _ = granted("t1", ann, dan)
    stand_in = granted("t2", bea, eli)
    _ = end("t1")
    skip(24h)
    expect stored_rows("leases").size == 4
    skip(24h * 89)
    expect stored_rows("leases").size == 2 and stored_rows("grants").size == 2
    skip(10m)
    expect refusal(reopen("t1")) == "404 no_grant"
    expect are_connected(bea, eli, stand_in)
  })
}

test "whatever fails, a change of driver is made whole or not at all" {
  with_server([two_numbers], () => {
    first = granted("t1", ann, dan)
    second = if first == red { blue } else { red }
    reply = simulate(() => change_driver("t1", eli))
    power_loss()
    start([])

    is_made = are_cut_off(ann, dan, first) and are_connected(ann, eli, second)
    is_not_made = are_connected(ann, dan, first) and are_cut_off(ann, eli, second)
    expect is_made or (is_not_made and reply.end is not :status(200))
    expect change_driver("t1", eli).text_at("stand_in") == second
  })
}

test "when a reopening and a new trip race for one number, only one gets it" {
  with_server(() => {
    _ = granted("t1", ann, dan)
    _ = end("t1")
    move_clock(25h)
    (reopened, asked) =
      simulate(only: [], () => tasks.all(() => reopen("t1"), () => ask("t2", bea, dan)))
    expect (reopened.status(), asked.status()) is (200, 409) | (409, 201)
    expect are_connected(if asked.status() == 201 { bea } else { ann }, dan, red)
  })
}

test "when two new drivers and an ending race, the rider is left with just the grant's driver" {
  with_server([two_numbers], () => {
    first = granted("t1", ann, dan)
    (to_eli, to_bea, ended) = simulate(only: [], () => {
      tasks.all(() => change_driver("t1", eli), () => change_driver("t1", bea), () => end("t1"))
    })

    expect ended.status() == 200 and show("t1").body == ended.body
    moved = [to_eli, to_bea].count(reply => reply.status() == 200)
    expect [to_eli, to_bea].all(
      reply => reply.status() == 200 or refusal(reply) == "409 trip_ended"
    )

    // The pool has a number for one new driver, so a second is left with none.
    driver: Text? = match moved {
      0 => dan
      1 => if to_eli.status() == 200 { eli } else { bea }
      else => none
    }

    for stand_in in [red, blue] {
      is_live = driver is not none and (stand_in == first) == (moved == 0)
      expect reached(ann, stand_in) == if is_live { driver } else { none }
      for caller in [dan, eli, bea] {
        expect (reached(caller, stand_in) is not none) == (is_live and driver == caller)
      }
    }
  })
}

test "on a full disk, calls are still routed, and writes are refused until there's room" {
  with_server([two_numbers], () => {
    stand_in = granted("t1", ann, dan)
    set_disk_fault(:full)
    expect ask("t2", bea, eli).status() == 507
    expect are_connected(ann, dan, stand_in)
    expect end("t1").status() == 507

    set_disk_fault(:ok)
    wait(5s)
    expect end("t1").text_at("status") == "lingering"
  })
}

test "no real number reaches dispatch or the log" {
  with_server([two_numbers], () => {
    since = checkpoint()
    replies = [
      ask("t1", ann, dan),
      ask("t1", bea, dan),
      ask("t2", ann, ann),
      ask("t2", "{ann}x", dan),
      change_driver("t1", eli),
      change_driver("t1", bea),
      change_driver("t1", ann),
      change_driver("t1", dan),
      show("t1"),
      end("t1"),
      reopen("t1"),
      dial(dispatcher(), ann, red),
    ]

    expect [red, blue].count(stand_in => reached(ann, stand_in) == dan) == 1
    for number in [ann, bea, dan, eli] {
      expect not replies.any(reply => reply.contains(number[1..]))
      expect since.places_reached(number[1..]).is_empty()
    }
  })
}

// A lease's key has a real number in it, and a row that can't be removed is logged.
test "no real number reaches the log when the cleanup is stuck" {
  with_server([two_numbers], () => {
    _ = granted("t1", ann, dan)
    _ = end("t1")
    since = checkpoint()
    set_disk_fault(:full)
    skip(24h * 91)
    expect since.was_logged("free_at is stuck")
    for number in [ann, dan] { expect since.places_reached(number[1..]).is_empty() }

    set_disk_fault(:ok)
    wait(2m)
    expect stored_rows("leases").is_empty() and stored_rows("grants").is_empty()
  })
}

test "nothing that dispatch passes on depends on who the driver is" {
  two_worlds.run(
    steps => with_server([two_numbers], steps),
    worlds => {
      // This stands for whoever is shown dispatch's replies, but wasn't told the driver's number.
      onlooker = bearer("onlooker", dispatch_token)
      _ = worlds.secretly_either(
        owner: phone_system(),
        outsiders: [onlooker],
        () => ask("t1", ann, dan),
        () => ask("t1", ann, eli),
      )

      stand_in = onlooker.get("/grants/t1").text_at("stand_in")
      expect reached(ann, stand_in) is not none
      expect refusal(onlooker.put("/grants/t1", parties(ann, bea))) == "409 grant_exists"
      expect refusal(onlooker.post("/grants/t1/reopen", "")) == "409 trip_not_ended"
      expect refusal(dial(onlooker, ann, stand_in)) == "403 forbidden"
      expect onlooker.put("/grants/t1/driver", `{"driver":"+14155550102"}`).status() == 200
      expect onlooker.post("/grants/t1/end", "").status() == 200
      expect onlooker.post("/grants/t1/reopen", "").status() == 200
      expect refusal(onlooker.delete("/grants/t1")) == "409 trip_ended"
    },
  )
}

test "the server won't start with a bad setting" {
  scenarios.run(main, autostart: false, settings: usual_settings, () => {
    setting = each("POOL=", "POOL=555", "POOL={red},{red}", "COOLING=-1h", "LINGER=soon")
    expect run_command(setting).exit_code == 2
  })
}

test "even with no cooling period, a change of driver doesn't hand the old number straight over" {
  with_server(["COOLING=0"], () => {
    _ = granted("t1", ann, dan)
    expect change_driver("t1", eli).text_at("status") == "needs_number"
    expect change_driver("t1", eli).text_at("stand_in") == red
  })
}

test "a trip's id may have slashes" {
  with_server([two_numbers], () => {
    stand_in = granted("gid:%2F%2Frides%2FTrip%2F1", ann, dan)
    expect are_connected(ann, dan, stand_in)
    expect end("gid:%2F%2Frides%2FTrip%2F1").text_at("trip") == "gid://rides/Trip/1"
  })
}

test "the health check needs no token" {
  with_server(() => { expect whole(anonymous().get("/healthz")) == "200 ok" })
}

test "a body is refused if it has an unknown field, or is over 65,536 bytes" {
  with_server(() => {
    with_note = json.object().put("rider", ann).put("driver", dan).put("note", "hello").finish()
    expect refusal(dispatcher().put("/grants/t1", with_note)) == "400 unknown_name"
    too_large = dispatcher().put("/grants/t1", parties(ann, dan).pad_end(65_537))
    expect refusal(too_large) == "413 too_large"
    expect refusal(show("t1")) == "404 no_grant"

    largest = dispatcher().put("/grants/t1", parties(ann, dan).pad_end(65_536))
    expect largest.status() == 201 and largest.text_at("stand_in") == red
  })
}

test "a call from someone who withholds their number is refused as malformed" {
  with_server([two_numbers], () => {
    stand_in = granted("t1", ann, dan)
    expect refusal(dial(phone_system(), "anonymous", stand_in)) == "400 bad_request"
  })
}
