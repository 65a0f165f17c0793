// Whether the message that comes with a result is kept, and how much of it. A result counts just
// the same when its message is dropped.
import ./attempts { Outcome }
import ./runs { RunKey }
import ./state { State }

const max_bytes = 2_000
const max_per_run = 1_000

// Why an attempt failed, in its runner's words.
pub type Message = Text where 1 <= it.size <= max_bytes

// A message is only kept while there's room for a new run, so it can't crowd out the open ones.
// `has_memory` says so, since a change can't ask `memory.has_room_for_new_run` for itself.
pub fn to_keep(
  state: State,
  run: RunKey,
  outcome: Outcome,
  sent: Str,
  has_memory: Bool,
) -> Message? {
  claim (result is not none)
    == (outcome is :failed
      and not sent.is_empty()
      and has_memory
      and kept_count(state, run) < 1_000)
  claim if result is some(kept) {
    kept.size <= 2_000 and sent.starts_with(kept) and (kept == sent or sent.size > 2_000)
  }

  if outcome is not :failed or sent.is_empty() { return none }
  if not has_memory or kept_count(state, run) >= max_per_run { return none }
  sent.first_bytes(max_bytes)
}

fn kept_count(state: State, run: RunKey) -> Size { state.entries.sum_by(it => it.messages, run) }
