// Dispatch reopens an ended trip's grant, for lost property.
import tasks
import server/scenarios { move_clock, start }
import ./scene {
  ann, are_connected, are_cut_off, ask, bea, blue, change_driver, dan, eli, end, granted, reached,
  red, refusal, reopen, two_numbers, with_server,
}

with scenarios

test "a grant reopens for a day, with its last driver and its last number" {
  with_server([two_numbers], () => {
    _ = granted("t1", ann, dan)
    stand_in = change_driver("t1", eli).text_at("stand_in")
    expect refusal(reopen("t1")) == "409 trip_not_ended"
    _ = end("t1")

    move_clock(each(1m, 1h, 72h))  // It's lingering, cooling or long closed.
    reopened = reopen("t1")
    expect reopened.text_at("status") == "reopened" and reopened.text_at("stand_in") == stand_in
    expect end("t1").body == reopened.body

    move_clock(23h)
    expect are_connected(ann, eli, stand_in)
    move_clock(1h)
    expect are_cut_off(ann, eli, stand_in)
  })
}

test "a reopened grant never takes its number back from a later trip" {
  with_server(() => {
    _ = granted("t1", ann, dan)
    _ = end("t1")
    move_clock(25h)
    _ = granted("t2", bea, dan)
    expect refusal(reopen("t1")) == "409 no_number_free"

    start([two_numbers])
    expect reopen("t1").text_at("stand_in") == blue
    expect are_connected(ann, dan, blue) and are_connected(bea, dan, red)
    expect reached(ann, red) is none
  })
}

test "when a reopening and a new trip race for one number, only one gets it" {
  with_server(() => {
    _ = granted("t1", ann, dan)
    _ = end("t1")
    move_clock(25h)
    (reopened, asked) =
      simulate(only: [], () => tasks.all(() => reopen("t1"), () => ask("t2", bea, dan)))
    expect (reopened.status(), asked.status()) is (200, 409) | (409, 201)
    expect are_connected(if asked.status() == 201 { bea } else { ann }, dan, red)
  })
}
