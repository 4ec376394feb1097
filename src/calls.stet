// The phone system's route, which is the only one that gives out a real number.
import error
import json { Json }
import server/http { Request }
import server/verbs { Verbs }
import ./callers { PhoneSystem }
import ./exchange
import ./numbers { RealNumber, StandIn }
import ./state { database }

pub fn add_routes(edit router: http.Router<Text>) {
  // It's a POST so that the caller's number stays out of URLs, which proxies log.
  router.read("POST /calls/route", route)
}

data Call is Json { caller: RealNumber, stand_in: StandIn }

// `caller_id` is the number for the callee's phone to show.
data Connection is Json { connect_to: RealNumber, caller_id: StandIn }

fn route(_: PhoneSystem, request: Request, call: Call) -> Connection {
  now = Clock.now()
  found = database.read(request, state => exchange.callee(state, call.caller, call.stand_in, now))
  callee = found else fail error.new(404, "This call leads to nobody.", code: "no_route")
  Connection { connect_to: callee, caller_id: call.stand_in }
}
