// Dispatch repeats a write with its idempotency key.
import server/scenarios { Reply, TestClient, kill, start, stored_rows }
import ./gauge { FakeGauge, Gauge, fill_half_of_memory, with_gauged_server }
import ./scene {
  Write, ann, ask, bea, bearer, blue, dan, dispatch_token, eli, granted, large_pool, parties,
  phone_system, phone_token, reached, red, refusal, show, show_block, two_numbers, whole,
  with_server,
}

with scenarios, Gauge = FakeGauge {}

// The helpers in scene.tests send `dispatch_token`, and never this.
const other_token = "dispatch's-other-token"

fn keyed(token: Str, key: Str) -> TestClient {
  bearer("dispatch", token).with_header("idempotency-key", key)
}

test "a repeat with dispatch's other token neither withdraws a grant nor brings a stranger back" {
  with_server([two_numbers, "DISPATCH_TOKENS=a:{other_token},b:{dispatch_token}"], () => {
    mistyped = keyed(other_token, "k1").put("/grants/t1", parties(bea, dan))
    withdrawn = keyed(other_token, "k2").delete("/grants/t1")
    corrected = keyed(other_token, "k3").put("/grants/t1", parties(ann, dan))
    expect [mistyped, withdrawn, corrected].map(reply => reply.status()) == [201, 200, 201]

    expect whole(keyed(dispatch_token, "k2").delete("/grants/t1")) == whole(withdrawn)
    expect whole(keyed(dispatch_token, "k1").put("/grants/t1", parties(bea, dan)))
      == whole(mistyped)
    expect show("t1").text_at("status") == "active"
    expect reached(ann, corrected.text_at("stand_in")) == dan
    expect reached(bea, red) is none and reached(bea, blue) is none
    expect refusal(keyed(dispatch_token, "k3").put("/grants/t2", parties(ann, dan)))
      == "409 key_reused"
  })
}

test "the phone system can't repeat dispatch's write, whatever its token is named" {
  name = each("phones", "a", "dispatch")
  with_server(["DISPATCH_TOKENS=a:{dispatch_token}", "PHONE_TOKENS={name}:{phone_token}"], () => {
    opened = keyed(dispatch_token, "k3").put("/grants/t1", parties(ann, dan))
    repeat = phone_system().with_header("idempotency-key", "k3")
    expect refusal(repeat.put("/grants/t1", parties(ann, dan))) == "403 forbidden"
    expect reached(ann, opened.text_at("stand_in")) == dan
    expect whole(keyed(dispatch_token, "k3").put("/grants/t1", parties(ann, dan))) == whole(opened)
  })
}

test "a lifting that's repeated after every token was replaced leaves a later block alone" {
  with_server(["DISPATCH_TOKENS=a:{other_token}"], () => {
    expect keyed(other_token, "k1").put("/blocks/b1", parties(ann, dan)).status() == 201
    lifted = keyed(other_token, "k2").delete("/blocks/b1")
    expect keyed(other_token, "k3").put("/blocks/b1", parties(ann, dan)).status() == 201

    kill()
    start(["DISPATCH_TOKENS=b:{dispatch_token}"])
    expect keyed(other_token, "k2").delete("/blocks/b1").status() == 401
    expect whole(keyed(dispatch_token, "k2").delete("/blocks/b1")) == whole(lifted)
    expect show_block("b1").status() == 200
    expect refusal(ask("t1", ann, dan)) == "409 blocked"
  })
}

// Once memory is half full, the store keeps no reply that's as long as a block's then is.
fn add_trips_with_long_ids() {
  for n in 0..10 { _ = granted("{n}".repeat(200), ann, dan) }
}

test "a repeated write to a block whose reply wasn't kept is answered as showing it is" {
  with_gauged_server([large_pool], () => {
    add_trips_with_long_ids()
    fill_half_of_memory()
    (making, lifting) = (keyed(dispatch_token, "k1"), keyed(dispatch_token, "k2"))
    made = Write.block.send(making)
    expect made.status() == 201 and made.int_at("trips.size") == 10
    expect whole(Write.block.send(making)) == "200 {made.body}"

    expect whole(Write.lift.send(lifting)) == "200 {made.body}"
    for reply in [Write.block.send(making), Write.lift.send(lifting), show_block("b1")] {
      expect refusal(reply) == "404 no_block"
    }

    // Its key is still no use for another request.
    expect refusal(making.put("/blocks/b1", parties(bea, eli))) == "409 key_reused"
    expect refusal(lifting.delete("/blocks/b2")) == "409 key_reused"
  })
}

test "a refused write is run afresh when it's repeated, and its key is then taken" {
  with_server(() => {
    client = keyed(dispatch_token, "k1")
    expect refusal(client.delete("/grants/t1")) == "404 no_grant"
    _ = granted("t1", ann, dan)
    repeat = client.delete("/grants/t1")
    expect repeat.status() == 200 and repeat.text_at("status") == "closed"
    expect refusal(show("t1")) == "404 no_grant"

    expect refusal(client.put("/blocks/b1", parties(ann, dan))) == "409 key_reused"
    expect refusal(show_block("b1")) == "404 no_block"
  })
}

test "a change of driver that found no number only looks again with a new key" {
  with_server(() => {
    _ = granted("t1", ann, dan)
    expect Write.send_eli.send(keyed(dispatch_token, "k1")).text_at("status") == "needs_number"
    start([two_numbers])
    expect Write.send_eli.send(keyed(dispatch_token, "k1")).text_at("status") == "needs_number"
    expect reached(ann, blue) is none

    retried = Write.send_eli.send(keyed(dispatch_token, "k2"))
    expect retried.text_at("status") == "active" and retried.text_at("stand_in") == blue
    expect reached(ann, blue) == eli
  })
}

type Step = write(Write) | replace_tokens | fill_half_of_memory
type Steps = List<Step> where it.size <= 12

data Done { write: Write, key: Text, reply: Reply, was_half_full: Bool }

// Dispatch has two tokens at a time, and no two ever have the same name.
fn tokens(generation: Int) -> List<Text> {
  ["{dispatch_token}-{generation}a", "{dispatch_token}-{generation}b"]
}

fn tokens_setting(generation: Int) -> Text {
  "DISPATCH_TOKENS={tokens(generation).map(token => "name-of-{token}:{token}").join(",")}"
}

fn Done.expect_repeat_changes_nothing(self, token: Str) {
  before = stored_rows()
  repeat = @write.send(keyed(token, @key))
  expect stored_rows() == before

  shown = bearer("dispatch", token)
    .get(if @write is :block | :lift { "/blocks/b1" } else { "/grants/t1" })
  gets_first_reply = match @write {
    :block | :lift => not @was_half_full
    :withdraw => true
    else => shown.status() == 200
  }

  expect whole(repeat) == whole(if gets_first_reply { @reply } else { shown })
}

test "no write that succeeded is done again, whichever token repeats it" (steps: Steps) {
  set_time_limit(120s)
  with_gauged_server([large_pool], () => {
    add_trips_with_long_ids()
    start([tokens_setting(0)])
    var generation = 0, was_half_full = false, done = List<Done>()
    for i, step in [Step.write(:open)] + steps {
      match step {
        :write(write) => {
          reply = write.send(keyed(tokens(generation)[i % 2], "k{i}"))
          if reply.status() < 300 { done.push(Done { write, key: "k{i}", reply, was_half_full }) }
        }
        :replace_tokens => {
          generation += 1
          kill()
          start([tokens_setting(generation)])
        }
        :fill_half_of_memory => {
          fill_half_of_memory()
          was_half_full = true
        }
      }

      for earlier in done {
        for token in tokens(generation) { earlier.expect_repeat_changes_nothing(token) }
      }
    }
  })
}
