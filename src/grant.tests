// Dispatch opens a grant, and ends its trip.
import server/scenarios { kill, move_clock, start }
import ./scene {
  ann, are_connected, are_cut_off, ask, bea, change_driver, dan, eli, end, granted, red, refusal,
  reopen, show, two_numbers, with_server,
}

with scenarios

test "a trip has one grant, even after a crash" {
  with_server([two_numbers], () => {
    stand_in = granted("t1", ann, dan)
    kill()
    start([])
    again = ask("t1", ann, dan)
    expect again.status() == 200 and again.text_at("stand_in") == stand_in
    expect ask("t1", bea, dan).status() == 409
    expect ask("t1", ann, eli).status() == 409
  })
}

test "a grant needs two different, well-formed numbers" {
  with_server([two_numbers], () => {
    expect refusal(ask("t1", ann, ann)) == "422 same_person"
    expect refusal(ask("t1", ann, red)) == "422 party_is_stand_in"
    expect refusal(ask("t1", red, dan)) == "422 party_is_stand_in"
    misspelled = ask("t1", "415 555 0101", dan)
    expect misspelled.status() == 400 and not misspelled.contains("0101")
  })
}

test "a trip that has no grant isn't found" {
  with_server([two_numbers], () => {
    for reply in [show("t1"), change_driver("t1", dan), end("t1"), reopen("t1")] {
      expect refusal(reply) == "404 no_grant"
    }
  })
}

test "a grant lingers for ten minutes after its trip, however often that's ended" {
  with_server([two_numbers], () => {
    stand_in = granted("t1", ann, dan)
    expect show("t1").text_at("status") == "active"
    ended = end("t1")
    expect ended.text_at("status") == "lingering"

    move_clock(9m)
    expect are_connected(ann, dan, stand_in)
    expect end("t1").body == ended.body

    move_clock(1m)
    expect are_cut_off(ann, dan, stand_in)
    expect show("t1").text_at("status") == "closed" and show("t1").json_at("stand_in") == "null"
  })
}
