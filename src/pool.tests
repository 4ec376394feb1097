// What happens when the operator changes POOL.
import server/scenarios { send_sigterm, start, wait }
import ./main
import ./scene {
  ann, bea, blue, change_driver, dan, eli, end, expect_pool_refused, granted, reached, red, refusal,
  reopen, usual_settings,
}

with scenarios

// The pool begins with one number.
fn with_server(periods: [Text], steps: fn()) {
  scenarios.run(main.main, settings: usual_settings + ["POOL={red}"] + periods, steps)
}

test "the server won't start with a replaced driver's number in the pool" {
  with_server([], () => {
    _ = granted("t1", ann, dan)
    expect change_driver("t1", eli).text_at("status") == "needs_number"
    expect_pool_refused([red, dan], entry: 2)

    start(["POOL={red},{blue}"])
    changed = change_driver("t1", eli)
    expect changed.text_at("status") == "active" and changed.text_at("stand_in") == blue
    expect reached(ann, blue) == eli
  })
}

test "the server won't start with the number of a closed grant's rider or driver in the pool" {
  with_server(["LINGER=0s", "COOLING=1s"], () => {
    _ = granted("t1", ann, dan)
    _ = end("t1")
    wait(2s)
    expect_pool_refused([ann, red], entry: 1)
    expect_pool_refused([red, dan, ann], entry: 2)

    start(["POOL={red}"])
    expect reopen("t1").text_at("stand_in") == red
  })
}

test "someone is known until both retention and cooling end, even while the server is stopped" {
  with_server(["LINGER=0s", "COOLING=4s", "RETENTION=1s"], () => {
    _ = granted("t1", ann, dan)
    _ = end("t1")
    send_sigterm()
    wait(2s)
    expect_pool_refused([dan], entry: 1)

    wait(3s)
    start(["POOL={dan}"])
    expect refusal(reopen("t1")) == "404 no_grant"
    expect granted("t2", bea, eli) == dan
  })
}
