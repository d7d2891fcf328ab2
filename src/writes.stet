// How a route saves its change, and what becomes of its Idempotency-Key when memory is full. The
// server has a little room left then, for the writes that have to work, and keys mustn't use it up.
import error
import runtime
import server/http { Request, Response, SignedIn }
import server/saved_state { Edit }
import ./state { database, State }

// The store refuses most writes from 75%, but keeps the key of any that it takes for a removal.
// From about 83%, requests are stopped for want of memory.
const max_memory_percent_for_keys = 77

fn has_room_for_key() -> Bool {
  limit = runtime.read(:memory_limit) else return true
  used = runtime.read(:memory_long_lived) else return true
  used < limit / 100 * max_memory_percent_for_keys
}

// `database.write`, which gets 507 if it has a new key that there's no room to keep.
pub fn write(request: Request, caller: SignedIn<Text>, change: Edit<State, Response>) -> Response {
  may_save = request.header("idempotency-key") is none or has_room_for_key()
  database.write(request, caller, (state, tx) => {
    response = change(edit state, edit tx)
    if not may_save {
      fail error.new_with_cause(507, "there's no room for a key", :no_memory)
    }

    response
  })
}

// `write`, for a change that has to work even when memory or the disk is full. It then goes ahead
// without its key. A key that's already kept is still found.
pub fn write_essential(
  request: Request,
  caller: SignedIn<Text>,
  change: Edit<State, Response>,
) -> Response {
  write(request, caller, change) catch error.Error { status: 507, .. } {
    write_without_key(caller, change)
  }
}

// For after a 507, which means that nothing was saved. A request can't call `database.write` again.
pub fn write_without_key(caller: SignedIn<Text>, change: Edit<State, Response>) -> Response {
  database.change(caller, (state, tx) => {
    tx.allow_when_full()
    change(edit state, edit tx)
  })
}
