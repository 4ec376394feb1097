// Who may call each route.
import server/scenarios { anonymous, start }
import ./scene {
  ann, ask, bearer, change_driver, dan, dial, dispatch_token, dispatcher, eli, end, granted,
  phone_system, red, reopen, whole, with_server,
}

with scenarios

test "a stranger can't ask for a grant, or where a call goes" {
  with_server(() => {
    for client in [anonymous(), bearer("stranger", "a-token-that-nobody-issued")] {
      expect ask("t1", ann, dan, client).status() == 401
      expect dial(client, ann, red).status() == 401
    }
  })
}

test "the phone system can't use dispatch's routes" {
  with_server(() => {
    expect ask("t1", ann, dan, phone_system()).status() == 403
    expect phone_system().get("/grants/t1").status() == 403
    expect change_driver("t1", eli, phone_system()).status() == 403
    expect end("t1", phone_system()).status() == 403
    expect reopen("t1", phone_system()).status() == 403
  })
}

test "dispatch can't ask where a call goes, even if its token is in both lists" {
  with_server(() => {
    stand_in = granted("t1", ann, dan)
    expect dial(dispatcher(), ann, stand_in).status() == 403
    start(["PHONE_TOKENS=phones:{dispatch_token}"])
    expect dial(dispatcher(), ann, stand_in).status() == 403
  })
}

test "the health check needs no token" {
  with_server(() => { expect whole(anonymous().get("/healthz")) == "200 ok" })
}
