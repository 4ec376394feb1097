// Dispatch changes a trip's driver.
import tasks
import server/scenarios { move_clock, power_loss, start }
import ./scene {
  ann, are_connected, are_cut_off, ask, bea, blue, change_driver, dan, eli, end, granted, reached,
  red, refusal, show, two_numbers, with_server,
}

with scenarios

test "a grant follows its driver, and the old driver is cut off at once" {
  with_server([two_numbers], () => {
    first = granted("t1", ann, dan)
    second = change_driver("t1", eli).text_at("stand_in")
    expect are_connected(ann, eli, second) and are_cut_off(ann, dan, first)
    expect reached(dan, second) is none
    expect change_driver("t1", eli).text_at("stand_in") == second

    move_clock(23h)
    expect refusal(ask("t2", ann, bea)) == "409 no_number_free"
    move_clock(1h)
    expect granted("t2", ann, bea) == first
  })
}

test "a driver is replaced even when the pool has run out, and a retry finds a number later" {
  with_server(() => {
    _ = granted("t1", ann, dan)
    changed = change_driver("t1", eli)
    expect changed.text_at("status") == "needs_number" and changed.json_at("stand_in") == "null"
    expect are_cut_off(ann, dan, red) and reached(eli, red) is none

    move_clock(24h)
    expect change_driver("t1", eli).text_at("status") == "active"
    expect are_connected(ann, eli, red)
  })
}

test "even with no cooling period, a change of driver doesn't hand the old number straight over" {
  with_server(["COOLING=0"], () => {
    _ = granted("t1", ann, dan)
    expect change_driver("t1", eli).text_at("status") == "needs_number"
    expect change_driver("t1", eli).text_at("stand_in") == red
  })
}

test "a driver who comes back to a trip can carry on the same conversation" {
  with_server([two_numbers], () => {
    first = granted("t1", ann, dan)
    second = change_driver("t1", eli).text_at("stand_in")
    expect change_driver("t1", dan).text_at("stand_in") == first
    expect are_connected(ann, dan, first) and are_cut_off(ann, eli, second)
  })
}

test "a change of driver that's refused leaves the grant working" {
  with_server([two_numbers], () => {
    stand_in = granted("t1", ann, dan)
    expect refusal(change_driver("t1", ann)) == "422 same_person"
    expect refusal(change_driver("t1", blue)) == "422 party_is_stand_in"
    _ = end("t1")
    expect refusal(change_driver("t1", eli)) == "409 trip_ended"
    expect are_connected(ann, dan, stand_in)
  })
}

test "whatever fails, a change of driver is made whole or not at all" {
  with_server([two_numbers], () => {
    first = granted("t1", ann, dan)
    second = if first == red { blue } else { red }
    reply = simulate(() => change_driver("t1", eli))
    power_loss()
    start([])

    is_made = are_cut_off(ann, dan, first) and are_connected(ann, eli, second)
    is_not_made = are_connected(ann, dan, first) and are_cut_off(ann, eli, second)
    expect is_made or (is_not_made and reply.end is not :status(200))
    expect change_driver("t1", eli).text_at("stand_in") == second
  })
}

test "when two new drivers and an ending race, the rider is left with just the grant's driver" {
  with_server([two_numbers], () => {
    first = granted("t1", ann, dan)
    (to_eli, to_bea, ended) = simulate(only: [], () => {
      tasks.all(() => change_driver("t1", eli), () => change_driver("t1", bea), () => end("t1"))
    })

    expect ended.status() == 200 and show("t1").body == ended.body
    moved = [to_eli, to_bea].count(reply => reply.status() == 200)
    expect [to_eli, to_bea].all(
      reply => reply.status() == 200 or refusal(reply) == "409 trip_ended"
    )

    // The pool has a number for one new driver, so a second is left with none.
    driver: Text? = match moved {
      0 => dan
      1 => if to_eli.status() == 200 { eli } else { bea }
      else => none
    }

    for stand_in in [red, blue] {
      is_live = driver is not none and (stand_in == first) == (moved == 0)
      expect reached(ann, stand_in) == if is_live { driver } else { none }
      for caller in [dan, eli, bea] {
        expect (reached(caller, stand_in) is not none) == (is_live and driver == caller)
      }
    }
  })
}
