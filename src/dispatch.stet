// The routes that dispatch calls. Their replies hold no real number.
import error
import json { Json }
import settings
import server/http { Request, Response }
import server/verbs { Verbs }
import ./callers { Dispatch }
import ./exchange { Refusal }
import ./grant { TripId }
import ./numbers { RealNumber }
import ./policy { Policy }
import ./state { database }

pub fn add_routes(edit router: http.Router<Text>) { router.write("PUT /grants/:trip", open_grant) }

data Parties is Json { rider: RealNumber, driver: RealNumber }

fn open_grant(by: Dispatch, request: Request, trip: TripId, parties: Parties) -> Response {
  database.write(request, by.caller, (state, _) => {
    status: u16 = if state.grants.has(trip) { 200 } else { 201 }
    grant = exchange.open_grant(
      edit state,
      current_policy(),
      trip,
      parties.rider,
      parties.driver,
    ) catch refusal {
      fail refused(refusal)
    }

    http.json_of(status, grant.view(trip))
  })
}

fn current_policy() -> Policy { settings.Given<Policy>.get().with_pool_rotated() }

fn refused(refusal: Refusal) -> error.Error {
  code: error.Sentence = "{refusal}"
  match refusal {
    :same_person => error.new(422, "The rider and the driver have the same number.", code)
    :party_is_stand_in => error.new(422, "A party's number is one of the stand-ins.", code)
    :no_number_free => error.conflict("No stand-in is free for both parties.", code)
    :grant_exists => error.conflict("This trip already has a grant, for other people.", code)
  }
}
