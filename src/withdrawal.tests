// Dispatch withdraws a grant that was made by mistake.
import tasks
import time
import server/scenarios { anonymous, checkpoint, kill, move_clock, power_loss, start, wait }
import ./scene {
  ann, are_connected, are_cut_off, ask, bea, block, blue, change_driver, dan, eli, end,
  expect_pool_refused, granted, keyed, move_clock_and_clean_up, phone_system, reached, red, refusal,
  reopen, show, show_block, two_numbers, whole, with_server, withdraw,
}

with scenarios

test "a withdrawn grant is gone at once, even after a crash, and its id is free" {
  with_server(() => {
    _ = granted("t1", ann, dan)
    wait(1s)
    sent_at = checkpoint().at
    reply = withdraw("t1")
    closes_at = reply.text_at("closes_at")
    expect time.parse(closes_at) is some(moment) and sent_at <= moment.ms() <= checkpoint().at
    expect whole(reply)
      == `200 {"trip":"t1","status":"closed","stand_in":null,"closes_at":"` + closes_at + `"}`

    for _ in 0..2 {
      expect are_cut_off(ann, dan, red)
      for later in [show("t1"), end("t1"), reopen("t1"), change_driver("t1", eli), withdraw("t1")] {
        expect refusal(later) == "404 no_grant"
      }

      kill()
      start([])
    }

    expect granted("t1", bea, eli) == red
    expect are_connected(bea, eli, red) and are_cut_off(ann, dan, red)
  })
}

test "a withdrawal leaves other trips alone, and is refused once its own has ended" {
  with_server(() => {
    _ = granted("t1", ann, dan)
    _ = granted("t2", bea, eli)
    expect withdraw("t1").status() == 200
    expect show("t2").text_at("status") == "active" and show("t2").text_at("stand_in") == red
    expect are_connected(bea, eli, red)

    _ = end("t2")
    expect refusal(withdraw("t2")) == "409 trip_ended"
    expect show("t2").text_at("status") == "lingering"
    _ = reopen("t2")
    expect refusal(withdraw("t2")) == "409 trip_ended"
    expect show("t2").text_at("status") == "reopened" and are_connected(bea, eli, red)
    move_clock(24h)
    expect refusal(withdraw("t2")) == "409 trip_ended"
    expect show("t2").text_at("status") == "closed"
  })
}

test "a mistyped rider is put right by withdrawing the grant and asking again" {
  with_server(() => {
    _ = granted("t1", bea, dan)
    expect refusal(ask("t1", ann, dan)) == "409 grant_exists"
    start([each("POOL={blue}", two_numbers)])
    expect withdraw("t1").status() == 200
    expect whole(ask("t1", ann, dan))
      == `201 {"trip":"t1","status":"active","stand_in":"` + blue + `","closes_at":null}`
    expect are_connected(ann, dan, blue)
    expect are_cut_off(bea, dan, red) and reached(bea, blue) is none
  })
}

test "a withdrawn grant's number cools for its two people, even when the pool has run out" {
  with_server(() => {
    _ = granted("t1", bea, dan)
    move_clock(1h)
    _ = withdraw("t1")
    for pause in [0s, 24h - 1s] {
      move_clock(pause)
      expect refusal(ask("t1", ann, dan)) == "409 no_number_free"
      expect refusal(ask("t1", bea, eli)) == "409 no_number_free"
      expect refusal(ask("t2", bea, dan)) == "409 no_number_free"
    }

    move_clock(1s)
    expect granted("t1", ann, dan) == red and reached(bea, red) is none
    expect granted("t2", bea, eli) == red
  })
}

test "the same two people get a withdrawn trip's number back, and keep it past its cooling" {
  with_server(() => {
    _ = granted("t1", ann, dan)
    _ = withdraw("t1")
    expect granted("t1", ann, dan) == red
    move_clock_and_clean_up(25h)
    expect are_connected(ann, dan, red)
  })
}

test "a withdrawn grant's people are known just until its number has cooled" {
  with_server(() => {
    _ = granted("t1", ann, dan)
    _ = withdraw("t1")
    expect_pool_refused([red, ann], entry: 2)
    move_clock(24h)
    start(["POOL={ann}"])
    expect granted("t1", bea, dan) == ann
  })
}

test "a block stays when its trip is withdrawn, and no longer lists it" {
  with_server(() => {
    _ = granted("t1", ann, dan)
    expect whole(block("t1", ann, dan)) == `201 {"block":"t1","trips":["t1"]}`
    expect show("t1").text_at("status") == "needs_number"
    reply = withdraw("t1")
    expect reply.status() == 200 and reply.text_at("status") == "closed"
    expect whole(show_block("t1")) == `200 {"block":"t1","trips":[]}`
    expect refusal(ask("t1", ann, dan)) == "409 blocked"
  })
}

test "setting the clock back doesn't bring a withdrawn grant back" {
  with_server(() => {
    _ = granted("t1", ann, dan)
    _ = withdraw("t1")
    move_clock(-2h)
    expect are_cut_off(ann, dan, red) and refusal(show("t1")) == "404 no_grant"
  })
}

test "only dispatch may withdraw a grant, and no real number reaches it or the log" {
  with_server(() => {
    since = checkpoint()
    opened = ask("a%2Fb", ann, dan)
    expect phone_system().delete("/grants/a%2Fb").status() == 403
    expect anonymous().delete("/grants/a%2Fb").status() == 401
    expect reached(ann, red) == dan

    withdrawn = withdraw("a%2Fb")
    expect withdrawn.status() == 200 and withdrawn.text_at("trip") == "a/b"
    replies = [opened, withdrawn, withdraw("a%2Fb")]
    for number in [ann, dan] {
      expect not replies.any(reply => reply.contains(number[1..]))
      expect since.places_reached(number[1..]).is_empty()
    }
  })
}

test "whatever fails, a withdrawal is made whole or not at all, and its retry succeeds" {
  with_server(() => {
    _ = granted("t1", ann, dan)
    reply = simulate(() => withdraw("t1", keyed("k1")))
    power_loss()
    start([])

    if show("t1").status() == 200 {
      expect reply.end is not :status(200) and are_connected(ann, dan, red)
    } else {
      expect refusal(show("t1")) == "404 no_grant" and are_cut_off(ann, dan, red)
    }

    expect withdraw("t1", keyed("k1")).status() == 200 and are_cut_off(ann, dan, red)
    expect refusal(ask("t2", ann, eli)) == "409 no_number_free"
    move_clock(24h)
    expect granted("t2", ann, eli) == red and granted("t3", bea, dan) == red
  })
}

test "when a withdrawal races an ending and a change of driver, the trip ends or is withdrawn" {
  with_server([two_numbers], () => {
    _ = granted("t1", ann, dan)
    (withdrawn, ended, changed) = simulate(only: [], () => {
      tasks.all(() => withdraw("t1"), () => end("t1"), () => change_driver("t1", eli))
    })

    if withdrawn.status() == 200 {
      expect refusal(ended) == "404 no_grant" and refusal(show("t1")) == "404 no_grant"
      expect changed.status() == 200 or refusal(changed) == "404 no_grant"
      for stand_in in [red, blue] {
        expect are_cut_off(ann, dan, stand_in) and reached(eli, stand_in) is none
      }
    } else {
      expect refusal(withdrawn) == "409 trip_ended" and whole(show("t1")) == whole(ended)
      expect changed.status() == 200 or refusal(changed) == "409 trip_ended"
      driver = if changed.status() == 200 { eli } else { dan }
      expect are_connected(ann, driver, ended.text_at("stand_in"))
    }
  })
}
