// A grant is gone the moment that its retention ends, however late the cleanup removes its row.
import tasks
import server/scenarios { move_clock, set_disk_fault, start, stored_rows, wait }
import ./scene {
  ann, are_connected, ask, bea, change_driver, dan, dispatcher, eli, end, granted, parties, reached,
  red, refusal, reopen, show, with_server, withdraw,
}

with scenarios

// t1 has just closed. The cleanup doesn't notice at once when the clock is moved.
fn with_closed_grant(steps: fn()) {
  with_server(["LINGER=0s", "RETENTION=1h", "COOLING=2h"], () => {
    _ = granted("t1", ann, dan)
    _ = end("t1")
    steps()
  })
}

test "no route finds a grant once its retention has ended" {
  with_closed_grant(() => {
    move_clock(1h - 1s)
    expect show("t1").text_at("status") == "closed"
    move_clock(1s)
    for reply in [show("t1"), reopen("t1"), end("t1"), change_driver("t1", eli), withdraw("t1")] {
      expect refusal(reply) == "404 no_grant"
    }

    expect stored_rows("grants").size == 1
  })
}

test "a grant isn't shown past its retention while the cleanup is stuck" {
  with_closed_grant(() => {
    set_disk_fault(:full)
    move_clock(1h)
    wait(5s)
    expect refusal(show("t1")) == "404 no_grant"
  })
}

test "a trip's id is free once its retention has ended, and its number goes on cooling" {
  with_closed_grant(() => {
    move_clock(1h)
    expect refusal(ask("t1", ann, eli)) == "409 no_number_free"
    expect stored_rows("grants").size == 1
    expect granted("t1", bea, eli) == red
    expect reached(ann, red) is none and reached(dan, red) is none

    move_clock(1h)
    expect granted("t2", ann, dan) == red
    wait(5s)  // The cleanup leaves the new grant alone.
    expect show("t1").text_at("status") == "active" and are_connected(bea, eli, red)
  })
}

test "when a new trip, a reopening and the cleanup race for a forgotten id, the new trip gets it" {
  with_closed_grant(() => {
    move_clock(1h)
    delay = each(0s, 1s, 2s)
    (asked, reopened) = simulate(only: [], () => {
      wait(delay)
      tasks.all(() => ask("t1", bea, eli), () => reopen("t1"))
    })

    expect asked.status() == 201
    expect refusal(reopened) == "404 no_grant" or refusal(reopened) == "409 trip_not_ended"
    wait(5s)
    expect are_connected(bea, eli, red) and reached(ann, red) is none
  })
}

test "a write that's repeated with its key doesn't show a grant past its retention" {
  with_closed_grant(() => {
    (method, path, body) = each(
      ("PUT", "/grants/t2", parties(bea, eli)),
      ("PUT", "/grants/t2/driver", "\{\"driver\":\"{eli}\"}"),
      ("POST", "/grants/t2/end", ""),
      ("POST", "/grants/t1/reopen", ""),
    )

    start(["REOPEN_FOR=1s"])
    _ = granted("t2", bea, eli)
    keyed = dispatcher().with_header("idempotency-key", "once")
    first = keyed.call(method, path, body)
    expect first.status() == 200
    _ = end("t2")

    move_clock(59m)
    expect keyed.call(method, path, body).body == first.body
    move_clock(2m)
    wait(each(0s, 5s))  // before and after the cleanup
    expect refusal(keyed.call(method, path, body)) == "404 no_grant"
    expect refusal(show("t1")) == "404 no_grant" and refusal(show("t2")) == "404 no_grant"
  })
}

test "a repeat that races the write that opens a grant gets the same reply" {
  with_closed_grant(() => {
    keyed = dispatcher().with_header("idempotency-key", "once")
    set_disk_fault(:slow(100ms))
    replies =
      simulate(only: [], () => tasks.map_index(3, _ => keyed.put("/grants/t2", parties(bea, eli))))
    expect replies.all(reply => reply.status() == 201 and reply.body == replies[0].body)
  })
}
