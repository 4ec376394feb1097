// The phone system's route, which is the only one that gives out a real number.
import error
import json { Json }
import server/http { Response }
import server/verbs { Verbs }
import ./callers { PhoneSystem }
import ./exchange
import ./numbers { RealNumber, StandIn }
import ./state { State, database }

pub fn add_routes(edit router: http.Router<Text>) {
  // It's a POST so that the caller's number stays out of URLs, which proxies log.
  router.read("POST /calls/route", route)
}

data Call is Json { caller: RealNumber, stand_in: StandIn }

// `caller_id` is the number for the callee's phone to show.
data Connection is Json { connect_to: RealNumber, caller_id: StandIn }

fn route(_: PhoneSystem, call: Call) -> Response {
  claim before connect(_, asked, _) { asked == call }
  claim if fails error.Error(failure) { identical(failure, no_route()) }

  connect(database.state(), call, Clock.now())
}

fn connect(state: State, call: Call, now: Moment) -> Response {
  // The callee is shown the stand-in that was dialed, and the reply holds nothing of the caller's.
  claim if exchange.callee(state, call.caller, call.stand_in, now) is some(person) {
    succeeds and identical(result, http.json_of(200, Connection {
      connect_to: person,
      caller_id: call.stand_in,
    }))
  } else {
    fails
  }

  callee = exchange.callee(state, call.caller, call.stand_in, now) else fail no_route()
  http.json_of(200, Connection { connect_to: callee, caller_id: call.stand_in })
}

fn no_route() -> error.Error {
  error.new(404, "This call leads to nobody.", code: "no_route")
}
