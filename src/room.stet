// Keeps some memory for cutting people off. The store refuses even that past 77% of the limit, so
// the other writes have to stop well short.
import error
import runtime
import ./replies { Command }

// These are percentages of the memory limit.
const new_grants_ceiling = 67
const endings_ceiling = 70

// Past its ceiling, a command saves nothing.
table ceiling(command: Command) -> Int? {
  :open_grant(_, _) or :reopen   => new_grants_ceiling
  :end_trip                      => endings_ceiling
  :change_driver(_) or :withdraw => none
}

pub fn is_short_for(command: Command) -> Bool {
  claim if command is :change_driver(_) | :withdraw { not result }

  ceiling(command) is some(percent) and is_past(percent)
}

pub fn is_short_for_new_grants() -> Bool { is_past(new_grants_ceiling) }

fn is_past(percent: Int) -> Bool {
  limit = runtime.read(:memory_limit) else return false
  runtime.read(:memory_long_lived) is some(used) and used * 100 > limit * percent
}

// The client gets what it would from the store, if that were full.
pub fn refusal() -> error.Error {
  error.with_client_message(
    error.new(507, "the rest of memory is kept for cutting people off", code: "memory"),
    "there's no room to save it",
  )
}
