// What applies to the whole server: its settings, the form of a request, and a full disk.
import json
import server/scenarios { run_command, set_disk_fault, wait }
import ./scene {
  ann, are_connected, ask, bea, dan, dial, dispatcher, eli, end, granted, parties, phone_system,
  red, refusal, show, two_numbers, usual_settings, with_server,
}

with scenarios

test "the server won't start with a bad setting" {
  scenarios.run(main, autostart: false, settings: usual_settings, () => {
    setting = each("POOL=", "POOL=555", "POOL={red},{red}", "COOLING=-1h", "LINGER=soon")
    expect run_command(setting).exit_code == 2
  })
}

test "a body is refused if it has an unknown field, or is over 65,536 bytes" {
  with_server(() => {
    with_note = json.object().put("rider", ann).put("driver", dan).put("note", "hello").finish()
    expect refusal(dispatcher().put("/grants/t1", with_note)) == "400 unknown_name"
    too_large = dispatcher().put("/grants/t1", parties(ann, dan).pad_end(65_537))
    expect refusal(too_large) == "413 too_large"
    expect refusal(show("t1")) == "404 no_grant"

    largest = dispatcher().put("/grants/t1", parties(ann, dan).pad_end(65_536))
    expect largest.status() == 201 and largest.text_at("stand_in") == red
  })
}

test "a call from someone who withholds their number is refused as malformed" {
  with_server(() => {
    stand_in = granted("t1", ann, dan)
    expect refusal(dial(phone_system(), "anonymous", stand_in)) == "400 bad_request"
  })
}

test "on a full disk, calls are still routed, and writes are refused until there's room" {
  with_server([two_numbers], () => {
    stand_in = granted("t1", ann, dan)
    set_disk_fault(:full)
    expect ask("t2", bea, eli).status() == 507
    expect are_connected(ann, dan, stand_in)
    expect end("t1").status() == 507

    set_disk_fault(:ok)
    wait(5s)
    expect end("t1").text_at("status") == "lingering"
  })
}
