import server/scenarios { anonymous, kill, start }
import ./scene { ann, ask, bea, bearer, dan, eli, parties, usual_settings }

with scenarios

fn with_server(steps: fn()) { scenarios.run(main, settings: usual_settings, steps) }

test "a trip has one grant, even after a crash" {
  with_server(() => {
    expect ask("t1", ann, dan).status() == 201
    kill()
    start([])
    expect ask("t1", ann, dan).status() == 200
    expect ask("t1", bea, dan).status() == 409
    expect ask("t1", ann, eli).status() == 409
  })
}

test "a grant needs two different, well-formed numbers" {
  with_server(() => {
    expect ask("t1", ann, ann).status() == 422
    misspelled = ask("t1", "415 555 0101", dan)
    expect misspelled.status() == 400 and not misspelled.contains("0101")
  })
}

test "a stranger can't ask for a grant" {
  with_server(() => {
    for client in [anonymous(), bearer("stranger", "a-token-that-nobody-issued")] {
      expect client.put("/grants/t1", parties(ann, dan)).status() == 401
    }
  })
}
