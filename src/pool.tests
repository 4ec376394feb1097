// What happens when the operator changes POOL.
import server/scenarios { send_sigterm, start, wait }
import ./scene {
  ann, are_connected, are_cut_off, ask, bea, blue, change_driver, dan, eli, end,
  expect_pool_refused, granted, reached, red, refusal, reopen, two_numbers, with_server,
}

with scenarios

test "the server won't start with a replaced driver's number in the pool" {
  with_server(() => {
    _ = granted("t1", ann, dan)
    expect change_driver("t1", eli).text_at("status") == "needs_number"
    expect_pool_refused([red, dan], entry: 2)

    start([two_numbers])
    changed = change_driver("t1", eli)
    expect changed.text_at("status") == "active" and changed.text_at("stand_in") == blue
    expect reached(ann, blue) == eli
  })
}

test "the server won't start with the number of a closed grant's rider or driver in the pool" {
  with_server(["LINGER=0s", "COOLING=1s"], () => {
    _ = granted("t1", ann, dan)
    _ = end("t1")
    wait(2s)
    expect_pool_refused([ann, red], entry: 1)
    expect_pool_refused([red, dan, ann], entry: 2)

    start(["POOL={red}"])
    expect reopen("t1").text_at("stand_in") == red
  })
}

test "someone is known until both retention and cooling end, even while the server is stopped" {
  with_server(["LINGER=0s", "COOLING=4s", "RETENTION=1s"], () => {
    _ = granted("t1", ann, dan)
    _ = end("t1")
    send_sigterm()
    wait(2s)
    expect_pool_refused([dan], entry: 1)

    wait(3s)
    start(["POOL={dan}"])
    expect refusal(reopen("t1")) == "404 no_grant"
    expect granted("t2", bea, eli) == dan
  })
}

test "a number that a reopening leaves while it's open cools from the move" {
  with_server(["COOLING=3s"], () => {
    _ = granted("t1", ann, dan)
    _ = end("t1")
    start(["POOL={blue}"])
    reopened = reopen("t1")
    expect reopened.text_at("status") == "reopened" and reopened.text_at("stand_in") == blue
    expect are_cut_off(ann, dan, red)

    start(["POOL={red}"])
    wait(2s)
    expect refusal(ask("t2", ann, eli)) == "409 no_number_free"
    expect refusal(ask("t3", bea, dan)) == "409 no_number_free"
    wait(2s)
    expect granted("t2", ann, eli) == red and granted("t3", bea, dan) == red
    expect are_connected(ann, dan, blue)
  })
}

test "a number that a reopening leaves once it has closed cools from the closing" {
  with_server(["LINGER=0s", "COOLING=4s"], () => {
    _ = granted("t1", ann, dan)
    _ = end("t1")
    start(["POOL={blue}"])
    wait(2s)
    expect reopen("t1").text_at("stand_in") == blue

    start(["POOL={red}"])
    wait(1s)
    expect refusal(ask("t2", ann, eli)) == "409 no_number_free"
    wait(2s)
    expect granted("t2", ann, eli) == red
  })
}

test "a number that leaves the pool keeps its conversations, and gets no new ones" {
  with_server(() => {
    _ = granted("t1", ann, dan)
    start(["POOL={blue}"])
    expect are_connected(ann, dan, red)
    expect granted("t2", bea, eli) == blue
    expect refusal(ask("t3", bea, eli)) == "409 no_number_free"
  })
}
