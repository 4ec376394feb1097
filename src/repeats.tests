// Dispatch repeats a write with its idempotency key.
import tasks
import server/scenarios { Reply, kill, move_clock, set_disk_fault, start, stored_rows, wait }
import ./gauge { FakeGauge, Gauge, fill_half_of_memory, with_gauged_server }
import ./scene {
  Write, ann, are_connected, are_cut_off, ask, bea, bearer, block, blue, change_driver, dan,
  dispatch_token, eli, end, granted, keyed, large_pool, lift, phone_token, reached, red, refusal,
  show, show_block, two_numbers, whole, with_server, withdraw,
}

with scenarios, Gauge = FakeGauge {}

test "a late retry with the same key doesn't bring an earlier driver back" {
  with_server([two_numbers], () => {
    _ = granted("t1", ann, dan)
    expect change_driver("t1", eli, keyed("k1")).status() == 200
    stand_in = change_driver("t1", dan).text_at("stand_in")
    expect change_driver("t1", eli, keyed("k1")).status() == 200
    expect are_connected(ann, dan, stand_in)
  })
}

test "a late retry with the same key neither brings a grant back nor withdraws a later one" {
  with_server(() => {
    opened = ask("t1", ann, dan, keyed("k1"))
    withdrawn = withdraw("t1", keyed("k2"))
    expect opened.status() == 201 and withdrawn.status() == 200

    expect refusal(ask("t1", ann, dan, keyed("k1"))) == "404 no_grant"
    expect are_cut_off(ann, dan, red)
    expect whole(withdraw("t1", keyed("k2"))) == whole(withdrawn)

    expect ask("t1", bea, eli, keyed("k3")).status() == 201
    for _ in 0..2 {
      expect whole(withdraw("t1", keyed("k2"))) == whole(withdrawn)
      expect whole(ask("t1", ann, dan, keyed("k1"))) == whole(opened)
      expect show("t1").text_at("status") == "active"
      expect are_connected(bea, eli, red) and are_cut_off(ann, dan, red)
      kill()
      move_clock(23h)
      start([])
    }
  })
}

test "a late retry with the same key neither brings a block back nor lifts a later one" {
  with_server(() => {
    made = block("b1", ann, dan, keyed("k1"))
    lifted = lift("b1", keyed("k2"))
    expect made.status() == 201 and lifted.status() == 200

    expect whole(block("b1", ann, dan, keyed("k1"))) == whole(made)
    expect whole(lift("b1", keyed("k2"))) == whole(lifted)
    expect refusal(show_block("b1")) == "404 no_block"

    expect block("b1", bea, eli).status() == 201
    expect whole(lift("b1", keyed("k2"))) == whole(lifted)
    expect show_block("b1").status() == 200
  })
}

test "a refused write is run afresh when it's repeated, and its key is then taken" {
  with_server(() => {
    expect refusal(withdraw("t1", keyed("k1"))) == "404 no_grant"
    _ = granted("t1", ann, dan)
    repeat = withdraw("t1", keyed("k1"))
    expect repeat.status() == 200 and repeat.text_at("status") == "closed"
    expect refusal(show("t1")) == "404 no_grant"

    expect refusal(block("b1", ann, dan, keyed("k1"))) == "409 key_reused"
    expect refusal(show_block("b1")) == "404 no_block"
  })
}

test "a change of driver that found no number only looks again with a new key" {
  with_server(() => {
    _ = granted("t1", ann, dan)
    expect change_driver("t1", eli, keyed("k1")).text_at("status") == "needs_number"
    start([two_numbers])
    expect change_driver("t1", eli, keyed("k1")).text_at("status") == "needs_number"
    expect reached(ann, blue) is none

    retried = change_driver("t1", eli, keyed("k2"))
    expect retried.text_at("status") == "active" and retried.text_at("stand_in") == blue
    expect reached(ann, blue) == eli
  })
}

test "a change of driver that's repeated with its key doesn't show a withdrawn grant" {
  with_server([two_numbers], () => {
    _ = granted("t1", ann, dan)
    stand_in = change_driver("t1", eli, keyed("k1")).text_at("stand_in")
    _ = withdraw("t1")
    expect refusal(change_driver("t1", eli, keyed("k1"))) == "404 no_grant"
    expect are_cut_off(ann, eli, stand_in)
  })
}

test "a write that's repeated with its key doesn't show a grant past its retention" {
  with_server(["LINGER=0s", "REOPEN_FOR=1s", "RETENTION=1h", "COOLING=2h"], () => {
    write: Write = each(:open, :send_dan, :end, :reopen)
    _ = granted("t1", ann, dan)
    if write is :reopen { _ = end("t1") }
    first = write.send(keyed("k1"))
    expect first.status() == 200
    _ = end("t1")

    move_clock(59m)
    expect write.send(keyed("k1")).body == first.body
    move_clock(2m)
    wait(each(0s, 5s))  // before and after the cleanup
    expect refusal(write.send(keyed("k1"))) == "404 no_grant"
    expect refusal(show("t1")) == "404 no_grant"
  })
}

test "a repeat that races the write that opens a grant gets the same reply" {
  with_server(() => {
    set_disk_fault(:slow(100ms))
    replies = simulate(only: [], () => tasks.map_index(3, _ => ask("t1", ann, dan, keyed("k1"))))
    expect replies.all(reply => reply.status() == 201 and reply.body == replies[0].body)
  })
}

test "repeats that race a withdrawal all get its reply" {
  with_server(() => {
    _ = granted("t1", ann, dan)
    set_disk_fault(:slow(100ms))
    replies = simulate(only: [], () => tasks.map_index(3, _ => withdraw("t1", keyed("k1"))))
    expect replies.all(reply => reply.status() == 200 and reply.body == replies[0].body)
  })
}

const other_token = "dispatch's-other-token"

test "a repeat with dispatch's other token neither withdraws a grant nor brings a stranger back" {
  with_server([two_numbers, "DISPATCH_TOKENS=a:{other_token},b:{dispatch_token}"], () => {
    mistyped = ask("t1", bea, dan, keyed("k1", other_token))
    withdrawn = withdraw("t1", keyed("k2", other_token))
    corrected = ask("t1", ann, dan, keyed("k3", other_token))
    expect [mistyped, withdrawn, corrected].map(reply => reply.status()) == [201, 200, 201]

    expect whole(withdraw("t1", keyed("k2"))) == whole(withdrawn)
    expect whole(ask("t1", bea, dan, keyed("k1"))) == whole(mistyped)
    expect show("t1").text_at("status") == "active"
    expect reached(ann, corrected.text_at("stand_in")) == dan
    expect reached(bea, red) is none and reached(bea, blue) is none
    expect refusal(ask("t2", ann, dan, keyed("k3"))) == "409 key_reused"
  })
}

test "the phone system can't repeat dispatch's write, whatever its token is named" {
  name = each("phones", "a", "dispatch")
  with_server(["DISPATCH_TOKENS=a:{dispatch_token}", "PHONE_TOKENS={name}:{phone_token}"], () => {
    opened = ask("t1", ann, dan, keyed("k1"))
    expect refusal(ask("t1", ann, dan, keyed("k1", phone_token))) == "403 forbidden"
    expect reached(ann, opened.text_at("stand_in")) == dan
    expect whole(ask("t1", ann, dan, keyed("k1"))) == whole(opened)
  })
}

test "a lifting that's repeated after every token was replaced leaves a later block alone" {
  with_server(["DISPATCH_TOKENS=a:{other_token}"], () => {
    expect block("b1", ann, dan, keyed("k1", other_token)).status() == 201
    lifted = lift("b1", keyed("k2", other_token))
    expect block("b1", ann, dan, keyed("k3", other_token)).status() == 201

    kill()
    start(["DISPATCH_TOKENS=b:{dispatch_token}"])
    expect lift("b1", keyed("k2", other_token)).status() == 401
    expect whole(lift("b1", keyed("k2"))) == whole(lifted)
    expect show_block("b1").status() == 200
    expect refusal(ask("t1", ann, dan)) == "409 blocked"
  })
}

// Once memory is half full, the store keeps no reply that's as long as a block's then is.
fn add_trips_with_long_ids() {
  for n in 0..10 { _ = granted("{n}".repeat(200), ann, dan) }
}

test "a repeated write to a block whose reply wasn't kept is answered as showing it is" {
  with_gauged_server([large_pool], () => {
    add_trips_with_long_ids()
    fill_half_of_memory()
    (making, lifting) = (keyed("k1"), keyed("k2"))
    made = block("b1", ann, dan, making)
    expect made.status() == 201 and made.int_at("trips.size") == 10
    expect whole(block("b1", ann, dan, making)) == "200 {made.body}"

    expect whole(lift("b1", lifting)) == "200 {made.body}"
    for reply in [block("b1", ann, dan, making), lift("b1", lifting), show_block("b1")] {
      expect refusal(reply) == "404 no_block"
    }

    // Its key is still no use for another request.
    expect refusal(block("b1", bea, eli, making)) == "409 key_reused"
    expect refusal(lift("b2", lifting)) == "409 key_reused"
  })
}

type Step = write(Write) | replace_tokens | fill_half_of_memory
type Steps = List<Step> where it.size <= 12

data Done { write: Write, key: Text, reply: Reply, was_half_full: Bool }

// Dispatch has two tokens at a time, and no two ever have the same name.
fn tokens(generation: Int) -> List<Text> {
  ["{dispatch_token}-{generation}a", "{dispatch_token}-{generation}b"]
}

fn tokens_setting(generation: Int) -> Text {
  "DISPATCH_TOKENS={tokens(generation).map(token => "name-of-{token}:{token}").join(",")}"
}

fn Done.expect_repeat_changes_nothing(self, token: Str) {
  before = stored_rows()
  repeat = @write.send(keyed(@key, token))
  expect stored_rows() == before

  shown = bearer("dispatch", token)
    .get(if @write is :block | :lift { "/blocks/b1" } else { "/grants/t1" })
  gets_first_reply = match @write {
    :block | :lift => not @was_half_full
    :withdraw => true
    else => shown.status() == 200
  }

  expect whole(repeat) == whole(if gets_first_reply { @reply } else { shown })
}

test "no write that succeeded is done again, whichever token repeats it" (steps: Steps) {
  set_time_limit(120s)
  with_gauged_server([large_pool], () => {
    add_trips_with_long_ids()
    start([tokens_setting(0)])
    var generation = 0, was_half_full = false, done = List<Done>()
    for i, step in [Step.write(:open)] + steps {
      match step {
        :write(write) => {
          reply = write.send(keyed("k{i}", tokens(generation)[i % 2]))
          if reply.status() < 300 { done.push(Done { write, key: "k{i}", reply, was_half_full }) }
        }
        :replace_tokens => {
          generation += 1
          kill()
          start([tokens_setting(generation)])
        }
        :fill_half_of_memory => {
          fill_half_of_memory()
          was_half_full = true
        }
      }

      for earlier in done {
        for token in tokens(generation) { earlier.expect_repeat_changes_nothing(token) }
      }
    }
  })
}
