// Keeps open runs to half of the server's memory.
import runtime

// Handing out a run's tests and ending it take memory too. If open runs could fill it, none of them
// could end, and nothing else frees any.
pub fn has_room_for_new_run() -> Bool {
  limit = runtime.read(:memory_limit) else return true
  in_use = runtime.read(:memory_long_lived) else return true
  in_use < limit / 2
}
