// The server starts on data that an earlier build wrote. test/old_data.py has older data still.
import server/scenarios { move_clock, start }
import ./main
import ./scene {
  ann, are_connected, ask, bea, change_driver, dan, eli, keyed, large_pool, lift, red, refusal,
  usual_settings, whole,
}

with scenarios

// With just red in its pool, the build at f343e14 opened t1 for Ann and Dan, made b1 for the two,
// lifted it with the key k1, and made b2 for Bea and Eli. It was then killed.
const saved_files = embed "../test/lifted_block/"
const killed_at = Moment.from_seconds(1_799_460_328)

test "an earlier build's keys and blocks still hold, and so does the number that a block took" {
  scenarios.run(main.main, autostart: false, settings: usual_settings, files: saved_files, () => {
    move_clock(killed_at + 1m - Clock.now())  // A key only lasts a day.
    start([large_pool])
    expect whole(lift("b1", keyed("k1"))) == `200 {"block":"b1","trips":["t1"]}`
    changed = change_driver("t1", dan)
    expect changed.text_at("status") == "active" and changed.text_at("stand_in") == red
    expect are_connected(ann, dan, red)
    expect refusal(ask("t2", bea, eli)) == "409 blocked"
  })
}
