// Lets riders and drivers call each other through a pool of stand-in numbers. NOTES.md lists the
// rules that must always hold.

import cores
import settings
import system
import server/config
import server/http
import server/saved_state { Database, OpenStore }
import ./callers { Tokens }
import ./calls
import ./dispatch
import ./guarantees
import ./numbers { StandIn }
import ./policy { Policy }
import ./replies
import ./room
import ./state { State, database }

// No route makes a reply of its own, so the claims in replies.stet and calls.stet cover what's
// sent.
claim before http.route_answers(_, _, answer) inside http.run_route {
  if answer is :passed(sent) {
    (any replies.show returned reply { identical(sent, reply) })
      or (any replies.show_block returned reply { identical(sent, reply) })
      or (any calls.connect returned reply { identical(sent, reply) })
      or (any Database<State>.write returned reply { identical(sent, reply) })
  }
}

claim never uses Database.write except [dispatch.save_grant, dispatch.save_block]

fn add_routes(edit router: http.Router<Text>) {
  // Only these see the stored data, and all but the last claim that they add no refusal of
  // their own. Those that write claim `keeps_grants` of every change but a withdrawal.
  claim never uses saved_state.Store except [
    dispatch.save_grant,
    dispatch.show_grant,
    dispatch.save_block,
    dispatch.show_block,
    calls.route,
    state.add_cleanup,
  ]

  dispatch.add_routes(edit router)
  calls.add_routes(edit router)
  state.add_cleanup(edit router)
  router.health("/healthz", () => true)
}

// Dispatch makes every write, so the usual daily quota for one caller would stop a busy city.
const store_options = saved_state.Options { max_idempotency_keys_per_caller: system.no_limit }

// Once the server is running, nobody whose number is in the pool can join a trip or a block.
fn check_pool(saved: State, pool: [StandIn], now: Moment) {
  claim succeeds == saved.knows_none_of(pool, now)

  index = saved.find_known(pool, now) else return
  fail settings.invalid("POOL", "entry {index + 1} is a rider's or a driver's own number")
}

fn load_data(pool: [StandIn]) -> OpenStore<State> {
  var store = database.open(store_options)
  with saved_state.Store = edit store { check_pool(database.state(), pool, Clock.now()) }
  store
}

// Replaying a journal can leave its rows taking a fifth more memory than they did, which is more
// than room.stet keeps. They don't if it has just been compacted, so it's then worth loading again.
fn load_data_compactly(pool: [StandIn]) -> OpenStore<State> {
  var store = load_data(pool)
  if not room.is_short_for_new_grants() { return store }

  Log.line("memory is short, so the data will be compacted and loaded again")
  compact(edit store) catch e {
    Log.line("couldn't compact the data, so there may be no room to cut people off: {e}")
    return store
  }

  unload(store)  // There's no room for two copies.
  load_data(pool)
}

fn compact(edit store: OpenStore<State>) {
  with saved_state.Store = edit store { database.erase_removed_data() }
}

fn unload(take store: OpenStore<State>) {
  with saved_state.Store = take store { database.close() }
}

// README.md lists the settings.
fn main() {
  system.private_file_modes()  // so that this machine's other users can't read what it saves
  host = settings.host("HOST") else "127.0.0.1"
  port = settings.port("PORT") else 8080
  tokens = Tokens.from_settings()
  policy = Policy.from_settings()
  http_config = http.Config { max_body: 65_536 }

  // Check the settings first, since opening the data may upgrade it, and that can't be undone.
  http_config.validate(host)
  with saved_state.Store = load_data_compactly(policy.pool) {
    cores.each(config.core_count(port), _ => {
      with settings.Given = settings.give(policy) {
        http.serve(
          host,
          port,
          http_config,
          request => tokens.sign_in(request),
          http.coded_errors,
          add_routes,
          store: database.upkeep(),
        )
      }
    })
  }
}
