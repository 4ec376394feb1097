// One stand-in serves many people, but only one conversation for each until it has cooled.
import tasks
import server/scenarios { move_clock, start }
import ./scene {
  ann, are_connected, ask, bea, blue, dan, eli, end, granted, reached, red, refusal, reopen,
  two_numbers, with_server,
}

with scenarios

test "one stand-in carries two conversations without crossing them" {
  with_server(() => {
    expect granted("t1", ann, dan) == red
    expect reached(bea, red) is none and reached(ann, blue) is none
    expect granted("t2", bea, eli) == red
    expect are_connected(ann, dan, red) and are_connected(bea, eli, red)
  })
}

test "a pool that has run out for one person still serves the others" {
  with_server([two_numbers], () => {
    expect granted("t1", ann, dan) != granted("t2", ann, dan)
    expect refusal(ask("t3", bea, dan)) == "409 no_number_free"
    expect refusal(ask("t3", ann, eli)) == "409 no_number_free"
    expect refusal(ask("t3", dan, eli)) == "409 no_number_free"  // Dan is the rider here.
    expect granted("t3", bea, eli) != granted("t4", bea, eli)
  })
}

test "when three trips race for a driver's two numbers, each number goes to one" {
  with_server([two_numbers], () => {
    riders = [ann, bea, eli]
    replies = simulate(only: [], () => tasks.map_index(3, i => ask("t{i}", riders[i], dan)))
    expect replies.map(reply => reply.status()).sorted() == [201, 201, 409]
    won = replies.filter(reply => reply.status() == 201)
    expect won[0].text_at("stand_in") != won[1].text_at("stand_in")
  })
}

test "a number cools for a day for both parties, even when the pool has run out" {
  with_server(() => {
    _ = granted("t1", ann, dan)
    _ = end("t1")
    start(["COOLING=1s"])  // This applies to later endings alone.

    move_clock(24h + 9m)
    expect refusal(ask("t2", ann, eli)) == "409 no_number_free"
    expect refusal(ask("t2", bea, dan)) == "409 no_number_free"
    expect refusal(ask("t2", ann, dan)) == "409 no_number_free"

    move_clock(1m)
    expect granted("t2", ann, eli) == red
    expect are_connected(ann, eli, red) and reached(dan, red) is none
  })
}

test "setting the clock back doesn't cross two conversations" {
  with_server(() => {
    _ = granted("t1", ann, dan)
    _ = end("t1")
    move_clock(25h)
    _ = granted("t2", ann, eli)
    move_clock(-25h)
    expect are_connected(ann, eli, red) and reached(dan, red) is none

    start([two_numbers])
    expect reopen("t1").text_at("stand_in") == blue
    expect are_connected(ann, eli, red) and are_connected(ann, dan, blue)
  })
}
