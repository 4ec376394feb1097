// A grant is gone the moment that its retention ends, however late the cleanup removes its row.
import tasks
import server/scenarios { move_clock, set_disk_fault, stored_rows, wait }
import ./scene {
  ann, are_connected, ask, bea, change_driver, dan, eli, end, granted, move_clock_and_clean_up,
  reached, red, refusal, reopen, show, two_numbers, with_server, withdraw,
}

with scenarios

// t1 has just closed. The cleanup doesn't notice at once when the clock is moved.
fn with_closed_grant(steps: fn()) {
  with_server(["LINGER=0s", "RETENTION=1h", "COOLING=2h"], () => {
    _ = granted("t1", ann, dan)
    _ = end("t1")
    steps()
  })
}

test "no route finds a grant once its retention has ended" {
  with_closed_grant(() => {
    move_clock(1h - 1s)
    expect show("t1").text_at("status") == "closed"
    move_clock(1s)
    for reply in [show("t1"), reopen("t1"), end("t1"), change_driver("t1", eli), withdraw("t1")] {
      expect refusal(reply) == "404 no_grant"
    }

    expect stored_rows("grants").size == 1
  })
}

test "a grant isn't shown past its retention while the cleanup is stuck" {
  with_closed_grant(() => {
    set_disk_fault(:full)
    move_clock(1h)
    wait(5s)
    expect refusal(show("t1")) == "404 no_grant"
  })
}

test "a trip's id is free once its retention has ended, and its number goes on cooling" {
  with_closed_grant(() => {
    move_clock(1h)
    expect refusal(ask("t1", ann, eli)) == "409 no_number_free"
    expect stored_rows("grants").size == 1
    expect granted("t1", bea, eli) == red
    expect reached(ann, red) is none and reached(dan, red) is none

    move_clock(1h)
    expect granted("t2", ann, dan) == red
    wait(5s)  // The cleanup leaves the new grant alone.
    expect show("t1").text_at("status") == "active" and are_connected(bea, eli, red)
  })
}

test "when a new trip, a reopening and the cleanup race for a forgotten id, the new trip gets it" {
  with_closed_grant(() => {
    move_clock(1h)
    delay = each(0s, 1s, 2s)
    (asked, reopened) = simulate(only: [], () => {
      wait(delay)
      tasks.all(() => ask("t1", bea, eli), () => reopen("t1"))
    })

    expect asked.status() == 201
    expect refusal(reopened) == "404 no_grant" or refusal(reopened) == "409 trip_not_ended"
    wait(5s)
    expect are_connected(bea, eli, red) and reached(ann, red) is none
  })
}

test "leases are forgotten once they've cooled, and a grant 90 days after it closes" {
  with_server([two_numbers], () => {
    _ = granted("t1", ann, dan)
    stand_in = granted("t2", bea, eli)
    _ = end("t1")
    move_clock_and_clean_up(24h)
    expect stored_rows("leases").size == 4
    move_clock_and_clean_up(24h * 89)
    expect stored_rows("leases").size == 2 and stored_rows("grants").size == 2
    move_clock_and_clean_up(10m)
    expect refusal(reopen("t1")) == "404 no_grant"
    expect are_connected(bea, eli, stand_in)
  })
}
