// The routes that dispatch calls. Their replies hold no real number.
import error
import json { Json }
import server/http { Request, Response }
import server/verbs { Verbs }
import ./callers { Dispatch }
import ./exchange { Refusal }
import ./grant { TripId, View }
import ./numbers { RealNumber }
import ./state { database }

pub fn add_routes(edit router: http.Router<Text>) { router.write("PUT /grants/:trip", open_grant) }

data Parties is Json { rider: RealNumber, driver: RealNumber }

fn open_grant(by: Dispatch, request: Request, trip: TripId, parties: Parties) -> Response {
  database.write(request, by.caller, (state, _) => {
    status: u16 = if state.grants.has(trip) { 200 } else { 201 }
    _ = exchange.open_grant(edit state, trip, parties.rider, parties.driver) catch refusal {
      fail refused(refusal)
    }

    http.json_of(status, View { trip })
  })
}

fn refused(refusal: Refusal) -> error.Error {
  code: error.Sentence = "{refusal}"
  match refusal {
    :same_person => error.new(422, "The rider and the driver have the same number.", code)
    :grant_exists => error.conflict("This trip already has a grant, for other people.", code)
  }
}
