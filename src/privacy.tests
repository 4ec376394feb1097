// Nobody but the phone system learns a real number.
import server/scenarios { checkpoint, set_disk_fault, stored_rows, wait }
import server/two_worlds
import ./scene {
  ann, ask, bea, bearer, blue, change_driver, dan, dial, dispatch_token, dispatcher, eli, end,
  granted, move_clock_and_clean_up, phone_system, reached, red, refusal, reopen, show, two_numbers,
  with_server, withdraw,
}

with scenarios

test "no real number reaches dispatch or the log" {
  with_server([two_numbers], () => {
    since = checkpoint()
    replies = [
      ask("t1", ann, dan),
      ask("t1", bea, dan),
      ask("t2", ann, ann),
      ask("t2", "{ann}x", dan),
      change_driver("t1", eli),
      change_driver("t1", bea),
      change_driver("t1", ann),
      change_driver("t1", dan),
      show("t1"),
      end("t1"),
      reopen("t1"),
      dial(dispatcher(), ann, red),
    ]

    expect [red, blue].count(stand_in => reached(ann, stand_in) == dan) == 1
    for number in [ann, bea, dan, eli] {
      expect not replies.any(reply => reply.contains(number[1..]))
      expect since.places_reached(number[1..]).is_empty()
    }
  })
}

// A lease's key has a real number in it, and a row that can't be removed is logged.
test "no real number reaches the log when the cleanup is stuck" {
  with_server([two_numbers], () => {
    _ = granted("t1", ann, dan)
    _ = end("t1")
    since = checkpoint()
    set_disk_fault(:full)
    move_clock_and_clean_up(24h * 91)
    expect since.was_logged("free_at is stuck")
    for number in [ann, dan] { expect since.places_reached(number[1..]).is_empty() }

    set_disk_fault(:ok)
    wait(2m)
    expect stored_rows("leases").is_empty() and stored_rows("grants").is_empty()
  })
}

test "nothing that dispatch passes on depends on who the driver is" {
  two_worlds.run(
    steps => with_server([two_numbers], steps),
    worlds => {
      // This stands for whoever is shown dispatch's replies, but wasn't told the driver's number.
      onlooker = bearer("onlooker", dispatch_token)
      _ = worlds.secretly_either(
        owner: phone_system(),
        outsiders: [onlooker],
        () => ask("t1", ann, dan),
        () => ask("t1", ann, eli),
      )

      stand_in = onlooker.get("/grants/t1").text_at("stand_in")
      expect reached(ann, stand_in) is not none
      expect refusal(ask("t1", ann, bea, onlooker)) == "409 grant_exists"
      expect refusal(reopen("t1", onlooker)) == "409 trip_not_ended"
      expect refusal(dial(onlooker, ann, stand_in)) == "403 forbidden"
      expect change_driver("t1", bea, onlooker).status() == 200
      expect end("t1", onlooker).status() == 200
      expect reopen("t1", onlooker).status() == 200
      expect refusal(withdraw("t1", onlooker)) == "409 trip_ended"
    },
  )
}
