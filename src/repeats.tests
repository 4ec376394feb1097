// Dispatch repeats a write with its idempotency key.
import server/scenarios { TestClient, kill, start }
import ./main
import ./scene {
  ann, ask, bea, bearer, blue, dan, dispatch_token, parties, phone_system, phone_token, reached,
  red, refusal, show, show_block, usual_settings, whole,
}

with scenarios

// The helpers in scene.tests send `dispatch_token`, and never this.
const other_token = "dispatch's-other-token"

fn with_server(settings: [Text], steps: fn()) {
  scenarios.run(main.main, settings: usual_settings + settings, steps)
}

fn keyed(token: Str, key: Str) -> TestClient {
  bearer("dispatch", token).with_header("idempotency-key", key)
}

test "a repeat with dispatch's other token neither withdraws a grant nor brings a stranger back" {
  with_server(["DISPATCH_TOKENS=a:{other_token},b:{dispatch_token}"], () => {
    mistyped = keyed(other_token, "k1").put("/grants/t1", parties(bea, dan))
    withdrawn = keyed(other_token, "k2").delete("/grants/t1")
    corrected = keyed(other_token, "k3").put("/grants/t1", parties(ann, dan))
    expect [mistyped, withdrawn, corrected].map(reply => reply.status()) == [201, 200, 201]

    expect whole(keyed(dispatch_token, "k2").delete("/grants/t1")) == whole(withdrawn)
    expect whole(keyed(dispatch_token, "k1").put("/grants/t1", parties(bea, dan)))
      == whole(mistyped)
    expect show("t1").text_at("status") == "active"
    expect reached(ann, corrected.text_at("stand_in")) == dan
    expect reached(bea, red) is none and reached(bea, blue) is none
    expect refusal(keyed(dispatch_token, "k3").put("/grants/t2", parties(ann, dan)))
      == "409 key_reused"
  })
}

test "the phone system can't repeat dispatch's write, whatever its token is named" {
  name = each("phones", "a", "dispatch")
  with_server(["DISPATCH_TOKENS=a:{dispatch_token}", "PHONE_TOKENS={name}:{phone_token}"], () => {
    opened = keyed(dispatch_token, "k3").put("/grants/t1", parties(ann, dan))
    repeat = phone_system().with_header("idempotency-key", "k3")
    expect refusal(repeat.put("/grants/t1", parties(ann, dan))) == "403 forbidden"
    expect reached(ann, opened.text_at("stand_in")) == dan
    expect whole(keyed(dispatch_token, "k3").put("/grants/t1", parties(ann, dan))) == whole(opened)
  })
}

test "a lifting that's repeated after every token was replaced leaves a later block alone" {
  with_server(["POOL={red}", "DISPATCH_TOKENS=a:{other_token}"], () => {
    expect keyed(other_token, "k1").put("/blocks/b1", parties(ann, dan)).status() == 201
    lifted = keyed(other_token, "k2").delete("/blocks/b1")
    expect keyed(other_token, "k3").put("/blocks/b1", parties(ann, dan)).status() == 201

    kill()
    start(["DISPATCH_TOKENS=b:{dispatch_token}"])
    expect keyed(other_token, "k2").delete("/blocks/b1").status() == 401
    expect whole(keyed(dispatch_token, "k2").delete("/blocks/b1")) == whole(lifted)
    expect show_block("b1").status() == 200
    expect refusal(ask("t1", ann, dan)) == "409 blocked"
  })
}
