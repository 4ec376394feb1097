// The routes that dispatch calls. Their replies hold no real number.
import error
import json { Json }
import settings
import server/http { Request, Response }
import server/verbs { Verbs }
import ./callers { Dispatch }
import ./exchange { Refusal }
import ./grant { TripId, View }
import ./numbers { RealNumber }
import ./policy { Policy }
import ./state { database }

pub fn add_routes(edit router: http.Router<Text>) {
  router.write("PUT /grants/:trip", open_grant)
  router.read("GET /grants/:trip", show_grant)
  router.write("PUT /grants/:trip/driver", change_driver)
  router.write("POST /grants/:trip/end", end_trip)
  router.write("POST /grants/:trip/reopen", reopen)
}

data Parties is Json { rider: RealNumber, driver: RealNumber }

fn open_grant(by: Dispatch, request: Request, trip: TripId, parties: Parties) -> Response {
  database.write(request, by.caller, (state, tx) => {
    policy = current_policy()
    status: u16 = if state.grants.has(trip) { 200 } else { 201 }
    grant = exchange.open_grant(
      edit state,
      policy,
      trip,
      parties.rider,
      parties.driver,
      tx.now,
    ) catch refusal {
      fail refused(refusal)
    }

    http.json_of(status, grant.view(trip, tx.now))
  })
}

fn show_grant(_: Dispatch, request: Request, trip: TripId) -> View {
  grant = database.read(request, state => state.grants.get(trip)) else fail refused(:no_grant)
  grant.view(trip, Clock.now())
}

data NewDriver is Json { driver: RealNumber }

fn change_driver(by: Dispatch, request: Request, trip: TripId, new: NewDriver) -> Response {
  database.write(request, by.caller, (state, tx) => {
    policy = current_policy()
    tx.allow_when_full()  // Cutting the old driver off may use the store's reserve.
    grant = exchange.change_driver(edit state, policy, trip, new.driver, tx.now) catch refusal {
      fail refused(refusal)
    }

    http.json_of(200, grant.view(trip, tx.now))
  })
}

fn end_trip(by: Dispatch, request: Request, trip: TripId) -> Response {
  database.write(request, by.caller, (state, tx) => {
    policy = current_policy()
    tx.allow_when_full()  // Cutting people off may use the store's reserve.
    grant = exchange.end_trip(edit state, policy, trip, tx.now) catch refusal {
      fail refused(refusal)
    }

    http.json_of(200, grant.view(trip, tx.now))
  })
}

fn reopen(by: Dispatch, request: Request, trip: TripId) -> Response {
  database.write(request, by.caller, (state, tx) => {
    policy = current_policy()
    grant = exchange.reopen(edit state, policy, trip, tx.now) catch refusal {
      fail refused(refusal)
    }

    http.json_of(200, grant.view(trip, tx.now))
  })
}

// Call this inside the change, where a proof knows that the store's rules see the same periods.
fn current_policy() -> Policy { settings.Given<Policy>.get().with_pool_rotated() }

fn refused(refusal: Refusal) -> error.Error {
  code: error.Sentence = "{refusal}"
  match refusal {
    :same_person => error.new(422, "The rider and the driver have the same number.", code)
    :party_is_stand_in => error.new(422, "A party's number is one of the stand-ins.", code)
    :no_grant => error.new(404, "This trip has no grant.", code)
    :trip_ended => error.conflict("This trip has ended.", code)
    :trip_not_ended => error.conflict("This trip hasn't ended.", code)
    :no_number_free => error.conflict("No stand-in is free for both parties.", code)
    :grant_exists => error.conflict("This trip already has a grant, for other people.", code)
  }
}
