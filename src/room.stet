// Says which writes may use the last of memory. The store refuses even a block past 77% of the
// limit, so other writes have to stop well short, to keep room for cutting people off.
import error
import runtime
import server/http { Request }
import server/saved_state { Tx }
import ./grant { Grant }
import ./replies { BlockCommand, Command }

// Past its ceiling, in percent of the memory limit, a write saves nothing. The reserve is the
// store's own, and is what's left once it refuses other writes for want of memory or disk.
pub table Purpose | ceiling: Int? | may_use_reserve: Bool {
  connecting      | 67            | false
  ending          | 70            | true
  lifting         | none          | false
  cutting_off     | none          | true
}

pub table purpose_of(command: Command) -> Purpose {
  :open_grant(_, _) or :reopen   => :connecting
  :end_trip                      => :ending
  :change_driver(_) or :withdraw => :cutting_off
}

pub table purpose_of_block(command: BlockCommand) -> Purpose {
  :make(_, _) => :cutting_off
  :lift       => :lifting
}

// dispatch.save_block relies on this, since it doesn't measure memory.
claim every command: BlockCommand { purpose_of_block(command).ceiling is none }

pub fn Purpose.offer_reserve(self, edit tx: Tx) {
  if @may_use_reserve { tx.allow_when_full() }
}

pub fn is_short_for(command: Command) -> Bool {
  claim if command is :change_driver(_) | :withdraw { not result }

  purpose_of(command).is_past_ceiling()
}

pub fn is_short_for_new_grants() -> Bool { Purpose.connecting.is_past_ceiling() }

fn Purpose.is_past_ceiling(self) -> Bool {
  percent = @ceiling else return false
  limit = runtime.read(:memory_limit) else return false
  runtime.read(:memory_long_lived) is some(used) and used * 100 > limit * percent
}

// A request that leaves its grant as it was still takes room if it has a key to keep.
pub fn is_needed_by(request: Request, before: Grant?, after: Grant?) -> Bool {
  after != before or has_idempotency_key(request)
}

// `database.write` refuses a key that can't be read.
fn has_idempotency_key(request: Request) -> Bool {
  (request.header("idempotency-key") is not none) catch _ { true }
}

// The client gets what it would from the store, if that were full.
pub fn refusal() -> error.Error {
  error.with_client_message(
    error.new(507, "the rest of memory is kept for cutting people off", code: "memory"),
    "there's no room to save it",
  )
}
