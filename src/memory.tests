// What's refused as memory fills. test/full_memory.py fills the real thing.
import tasks
import server/scenarios {
  TestClient, checkpoint, kill, power_loss, set_disk_fault, start, stored_rows, wait,
}
import ./gauge { FakeGauge, Gauge, with_gauged_server }
import ./scene {
  Write, ann, are_connected, are_cut_off, ask, bea, block, change_driver, dan, dispatcher, eli, end,
  granted, keyed, large_pool, lift, refusal, reopen, show, two_numbers, whole, withdraw,
}

with scenarios, Gauge = FakeGauge {}

// How far the trip that a `Write` is about has got.
table Stage | writes: List<Write> {
  no_grant  | []
  under_way | [:open]
  ended     | [:open, :end]
  reopened  | [:open, :end, :reopen]
}

fn with_trip(stage: Stage, steps: fn()) {
  with_gauged_server([two_numbers], () => {
    for write in stage.writes { expect write.send(dispatcher()).status() < 300 }
    steps()
  })
}

// Returns the fullest that memory can be for the write to save anything, even just its key.
fn fullest_that_saves(write: Write, client: TestClient) -> Int? {
  before = stored_rows()
  for percent in reverse 50..=80 {
    Gauge.set(percent)
    _ = write.send(client)
    if stored_rows() != before { return percent }
  }

  none
}

// In percent of the limit. A restart may take some of it, and the rest is for cutting people off.
const room_to_keep = 7

test "whatever another trip saves, it leaves room to cut people off" {
  set_time_limit(120s)
  write: Write = each(:open, :end, :reopen)
  client = each(dispatcher(), keyed("k1"))
  with_trip(each(Stage.all), () => {
    stand_ins = [1, 2, 3, 4].map(n => granted("other{n}", "+4410{n}", "+4420{n}"))
    fullest = fullest_that_saves(write, client) else return

    Gauge.set(fullest + room_to_keep)
    expect block("b1", "+44101", "+44201").status() == 201
    expect change_driver("other2", "+44302").status() == 200
    expect withdraw("other3").status() == 200
    for n in 1..=3 { expect are_cut_off("+4410{n}", "+4420{n}", stand_ins[n - 1]) }

    // The trips that were let in can be ended.
    Gauge.set(fullest + 2)
    if write is not :end { expect end("other4").status() == 200 }
  })
}

test "new grants and reopenings are refused past 67% of memory, and endings past 70%" {
  (stage, write, fullest): (Stage, Write, Int) =
    each((:no_grant, :open, 67), (:ended, :reopen, 67), (:under_way, :end, 70))
  client = each(dispatcher(), keyed("k1"))
  with_trip(stage, () => {
    before = stored_rows()
    for percent in [fullest + 1, 80] {
      Gauge.set(percent)
      expect whole(write.send(client))
        == `507 {"error":"memory","message":"there's no room to save it"}`
      expect stored_rows() == before
    }

    Gauge.set(fullest)
    expect write.send(client).status() < 300
  })
}

test "a request that needs no room gets its usual answer when memory is full" {
  with_gauged_server([two_numbers], () => {
    writes: List<Write> = [:open, :end, :reopen]
    clients = writes.map(write => keyed(write.name))
    replies = [0, 1, 2].map(i => writes[i].send(clients[i]))
    _ = block("b1", bea, eli)

    Gauge.set(each(71, 80))
    for i, write in writes { expect whole(write.send(clients[i])) == whole(replies[i]) }
    expect whole(ask("t1", ann, dan)) == whole(show("t1")) and whole(end("t1")) == whole(show("t1"))
    expect refusal(ask("t1", bea, dan)) == "409 grant_exists"
    expect refusal(ask("t2", bea, eli)) == "409 blocked"
    expect refusal(end("t2")) == "404 no_grant" and refusal(reopen("t2")) == "404 no_grant"
    expect are_connected(ann, dan, replies[0].text_at("stand_in"))
  })
}

test "a block can be lifted, and its driver sent again, once endings are refused" {
  with_gauged_server([large_pool], () => {
    stand_in = granted("t1", ann, dan)
    _ = block("b1", ann, dan)
    Gauge.set(71)
    expect refusal(ask("t2", bea, eli)) == "507 memory" and refusal(end("t1")) == "507 memory"

    lifted = lift("b1", keyed("k1"))
    expect whole(lifted) == `200 {"block":"b1","trips":["t1"]}`
    changed = change_driver("t1", dan, keyed("k2"))
    expect changed.text_at("status") == "active" and changed.text_at("stand_in") == stand_in
    expect are_connected(ann, dan, stand_in)
  })
}

test "when a block races an opening and an ending for the room that's kept, only it is saved" {
  with_gauged_server([two_numbers], () => {
    stand_in = granted("t1", ann, dan)
    Gauge.set(71)
    (opened, ended, blocked) = simulate(only: [], () => {
      tasks.all(() => ask("t2", bea, eli), () => end("t1"), () => block("b1", ann, dan))
    })

    expect refusal(opened) == "507 memory" and refusal(ended) == "507 memory"
    expect whole(blocked) == `201 {"block":"b1","trips":["t1"]}`
    expect are_cut_off(ann, dan, stand_in)
  })
}

test "a start loads the data a second time just if memory is short" {
  percent = each(67, 68, 80)
  with_gauged_server([two_numbers], () => {
    stand_in = granted("t1", ann, dan)
    kill()
    Gauge.set(percent)
    since = checkpoint()
    start([])
    expect since.log_lines().count(line => line.contains("loaded again")) == Int(percent > 67)
    expect not since.was_logged("couldn't compact")
    expect are_connected(ann, dan, stand_in)
  })
}

test "a start that's short of memory still routes calls if the disk is full too" {
  with_gauged_server([two_numbers], () => {
    stand_in = granted("t1", ann, dan)
    kill()
    Gauge.set(71)
    set_disk_fault(:full)
    since = checkpoint()
    start([])
    expect since.was_logged("couldn't compact") and are_connected(ann, dan, stand_in)

    set_disk_fault(:ok)
    wait(5s)
    expect block("b1", ann, dan).status() == 201
  })
}

test "whatever fails in a start that's short of memory, no grant, block or key is lost" {
  set_time_limit(120s)
  with_gauged_server([two_numbers], () => {
    opened = ask("t1", ann, dan, keyed("k1"))
    _ = block("b1", bea, eli)
    kill()
    Gauge.set(71)
    simulate(() => start([]))
    power_loss()
    start([])

    expect are_connected(ann, dan, opened.text_at("stand_in"))
    expect whole(ask("t1", ann, dan, keyed("k1"))) == whole(opened)
    expect refusal(ask("t2", bea, eli)) == "409 blocked"
    expect block("b2", ann, dan).status() == 201
  })
}
