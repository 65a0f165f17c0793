// What a run with `stop_after` needs to know of its failures at each result, kept so that it
// needn't look through them. None of it is saved, since it's all worked out from the entries and
// the quarantine.
import server/store
import ./attempts { Attempt }
import ./plan { Setup }
import ./runs { Entry, RunKey }
import ./standing
import ./state { State }

// The project, the run, who has tried the test, a shelf, and the test's place. Each waiting failure
// is on two shelves: its own setup's, and `any_setup`.
type RetryKey = (Text, Text, Text, Text, Int)

const any_setup = ""

fn shelf_of(setup: Setup?) -> Text { "setup {setup?.name else ""}" }

// Tests that have the same one of these may go to the same runners, and have as many failures.
fn tried_by(made: [Attempt]) -> Text {
  made.map(attempt => "{attempt.outcome} {attempt.runner}").join("\n")
}

pub type Shortlists {
  // Each test's place in the order of its run's names, which takes less room in a key than its
  // name.
  places: store.Table<RunKey, Frozen<List<Int>>, store.Unsaved> = store.Table(),

  // A run has a row here just while this and its `retries` are being kept up to date.
  broken_counts: store.Table<RunKey, Int, store.Unsaved> = store.Table(),

  // The number of each waiting failure that isn't quarantined.
  retries: store.Table<RetryKey, Int, store.Unsaved> = store.Table(),
}

pub Shortlists is store.Tables

pub fn Shortlists.new() -> Shortlists { Shortlists {} }

// Makes the run's shortlist, unless it has one.
pub fn prepare(edit state: State, run: RunKey) {
  if state.shortlists.broken_counts.has(run) { return }
  if not state.shortlists.places.has(run) {
    state.shortlists.places.put(run, Frozen.of(places_by_name(state, run)))
  }

  state.shortlists.broken_counts.put(run, 0)
  _ = state.shortlists.retries.remove_range(:under(run))
  rows = state.entries.all_with_key(it => it.waiting, run).to_list()
    + state.entries.all_with_key(it => it.ended_badly, run).to_list()
  for (key, entry) in rows { add(edit state, run, key.2, entry) }
}

fn places_by_name(state: State, run: RunKey) -> List<Int> {
  var named = state.entries.all().under(run).map(row => (copy row.value().test.name, row.key().2))
  named.sort()
  var places = List<Int>.filled(named.size, 0)
  for place, (_, number) in named { places[number] = place }
  places
}

// Call this with each entry that's saved.
pub fn add(edit state: State, run: RunKey, number: Int, entry: Entry) {
  if entry.stage is not :waiting | :settled or not state.shortlists.broken_counts.has(run) {
    return
  }

  if state.is_quarantined(run.0, entry.test.name) { return }
  if standing.is_broken(entry.attempts, quarantined: false) {
    _ = state.shortlists.broken_counts.update(run, count => { count += 1 })
  }

  for key in state.shortlists.keys_for(run, number, entry) {
    state.shortlists.retries.put(key, number)
  }
}

// Call this with an entry that's about to change its stage.
pub fn Shortlists.remove(edit self, run: RunKey, number: Int, entry: Entry) {
  for key in @keys_for(run, number, entry) { @retries.remove(key) }
}

fn Shortlists.keys_for(self, run: RunKey, number: Int, entry: Entry) -> List<RetryKey> {
  if not entry.is_waiting_failure() { return [] }
  place = (@places.get(run) else return [])[number]
  tried = tried_by(entry.attempts)
  [
    (run.0, run.1, tried, any_setup, place),
    (run.0, run.1, tried, shelf_of(entry.test.setup), place),
  ]
}

// Call this when a project's quarantine changes.
pub fn Shortlists.mark_stale(edit self, project: Str) {
  _ = @broken_counts.remove_range(:under(project))
}

pub fn Shortlists.are_stale(self, project: Str) -> Bool { @broken_counts.count_under(project) == 0 }

pub fn Shortlists.discard(edit self, run: RunKey) {
  @places.remove(run)
  @broken_counts.remove(run)
  _ = @retries.remove_range(:under(run))
}

// It's none unless the run has a shortlist.
pub fn Shortlists.broken_count(self, run: RunKey) -> Int? { @broken_counts.get(run) }

// The numbers of the waiting failures that could be next for a runner with the setup `ready`. Among
// those that have been tried alike, that's just the first by name, and the first with that setup.
pub fn Shortlists.contenders(self, run: RunKey, ready: Setup?) -> List<Int> {
  var numbers = List<Int>(), next = @retries.all().under(run).limit(1).keys()
  while next.first() is some(key) {
    tried = copy key.2
    for shelf in [any_setup, shelf_of(ready)] {
      numbers.extend(@retries.all().under((run.0, run.1, tried, shelf)).limit(1).values())
    }

    next = @retries.all().under(run).after((run.0, run.1, tried)).limit(1).keys()
  }

  numbers
}
