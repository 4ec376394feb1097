// What's refused as memory fills. test/full_memory.py fills the real thing.
import server/scenarios { TestClient, stored_rows }
import ./gauge { FakeGauge, Gauge, with_gauged_server }
import ./scene {
  Write, are_cut_off, block, change_driver, dispatcher, end, granted, refusal, withdraw,
}

with scenarios, Gauge = FakeGauge {}

// How far the trip that a `Write` is about has got.
table Stage | writes: List<Write> {
  no_grant  | []
  under_way | [:open]
  ended     | [:open, :end]
  reopened  | [:open, :end, :reopen]
}

fn with_trip(stage: Stage, steps: fn()) {
  with_gauged_server([], () => {
    for write in stage.writes { expect write.send(dispatcher()).status() < 300 }
    steps()
  })
}

// Returns the fullest that memory can be for the write to save anything, even just its key.
fn fullest_that_saves(write: Write, client: TestClient) -> Int? {
  before = stored_rows()
  for percent in reverse 50..=80 {
    Gauge.set(percent)
    _ = write.send(client)
    if stored_rows() != before { return percent }
  }

  none
}

// The same data has been seen to take 5% more of the limit after a restart, and the rest is for the
// people who are cut off.
const room_to_keep = 7

test "whatever another trip saves, it leaves room to cut people off" {
  set_time_limit(120s)
  write: Write = each(:open, :end, :reopen)
  client = each(dispatcher(), dispatcher().with_header("idempotency-key", "k1"))
  with_trip(each(Stage.all), () => {
    stand_ins = [1, 2, 3, 4].map(n => granted("other{n}", "+4410{n}", "+4420{n}"))
    fullest = fullest_that_saves(write, client) else return

    Gauge.set(fullest + room_to_keep)
    expect block("b1", "+44101", "+44201").status() == 201
    expect change_driver("other2", "+44302").status() == 200
    expect withdraw("other3").status() == 200
    for n in 1..=3 { expect are_cut_off("+4410{n}", "+4420{n}", stand_ins[n - 1]) }

    // The trips that were let in can be ended.
    Gauge.set(fullest + 2)
    if write is not :end { expect end("other4").status() == 200 }
  })
}
