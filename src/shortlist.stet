// At each result, a run with `stop_after` has to know how many of its tests are broken, and which
// failure to confirm next. Its *shortlist* has both ready, so that a result needn't read them all.
//
// A shortlist isn't saved, since it's worked out from the entries and the quarantine. `refresh`
// makes it, `remove` and `add` keep it up to date as an entry changes, and a change of quarantine
// leaves it stale until the next `refresh`.
import server/store
import ./attempts { Attempt }
import ./entries { Entry, EntryKey, entry_key }
import ./plan { Setup }
import ./runs { RunKey }
import ./standing
import ./state { State }

// Where a test comes in the order of its run's names. It takes less room in a key than the name.
type Place = Int

// The tests in one group have as many failures, and may be retried by the same runners. `tried_by`
// has a line for each attempt's runner, since a key can't hold a list.
data Group { failures: Int, tried_by: Text }
Group is Ordered

fn group_of(made: [Attempt]) -> Group {
  claim is_group_of(result, made)

  Group {
    failures: made.count(attempt => attempt.outcome is :failed),
    tried_by: made.map(attempt => attempt.runner).join("\n"),
  }
}

// This is empty for a test with no setup, as no setup's own name can be.
type SetupName = Text

fn name_of(setup: Setup?) -> SetupName { setup?.name else "" }

// Each begins with the project and the run.
type ByName = (Text, Text, Group, Place)
type BySetup = (Text, Text, Group, SetupName, Place)

pub type Shortlists {
  // The runs whose shortlists can be used. Any other's rows in the next three tables are stale.
  up_to_date: store.Table<RunKey, (), store.Unsaved> = store.Table(),

  broken: store.Table<EntryKey, (), store.Unsaved> = store.Table(),

  // The number of each *unconfirmed* failure, in two orders. That's a test that has failed, is
  // waiting for its retry and isn't quarantined.
  by_name: store.Table<ByName, Int, store.Unsaved> = store.Table(),
  by_setup: store.Table<BySetup, Int, store.Unsaved> = store.Table(),

  // Each test's place, by its number. These don't depend on the quarantine, so they're never stale.
  places: store.Table<RunKey, Frozen<List<Place>>, store.Unsaved> = store.Table(),
}

pub Shortlists is store.Tables

pub fn Shortlists.new() -> Shortlists { Shortlists {} }

// Each failure on an up-to-date shortlist is unconfirmed, and is filed where `remove` will look.
pub spec fn all_are_true(state: State) -> Bool {
  Shortlists { up_to_date, by_name, by_setup, places, .. } = state.shortlists
  (every key: ByName {
    (project, run, group, place) = key
    if up_to_date.row((project, run)) is not none and by_name.row(key) is some(number) {
      state.is_unconfirmed_at((project, run), number)
        and state.entries.row(entry_key((project, run), number)) is some(entry)
        and is_group_of(group, entry.attempts)
        and places.row((project, run))?.get(number) == some(place)
    }
  })
    and (every key: BySetup {
      (project, run, group, setup, place) = key
      if up_to_date.row((project, run)) is not none and by_setup.row(key) is some(number) {
        state.is_unconfirmed_at((project, run), number)
          and state.entries.row(entry_key((project, run), number)) is some(entry)
          and is_group_of(group, entry.attempts)
          and setup == (entry.test.setup?.name else "")
          and places.row((project, run))?.get(number) == some(place)
      }
    })
}

spec fn is_group_of(group: Group, made: [Attempt]) -> Bool {
  group.failures == made.count(attempt => attempt.outcome is :failed)
    and group.tried_by == made.map(attempt => attempt.runner).join("\n")
}

// Makes the run's shortlist, unless it's up to date.
pub fn refresh(edit state: State, run: RunKey) {
  claim identical(state, State { ..old state, shortlists: state.shortlists })
  claim if all_are_true(old state) { all_are_true(state) }

  if state.shortlists.up_to_date.has(run) { return }
  if not state.shortlists.places.has(run) {
    state.shortlists.places.put(run, Frozen.of(places_by_name(state, run)))
  }

  state.shortlists.clear(run)
  state.shortlists.up_to_date.put(run, ())
  rows = state.entries.all_with_key(it => it.waiting, run).to_list()
    + state.entries.all_with_key(it => it.ended_badly, run).to_list()
  for (key, entry) in rows {
    invariant if all_are_true(old state) { all_are_true(state) }

    add(edit state, key, entry)
  }
}

fn places_by_name(state: State, run: RunKey) -> List<Place> {
  var named = state.entries.all().under(run).map(row => (copy row.value().test.name, row.key().2))
  named.sort()
  var places = List<Place>.filled(named.size, 0)
  for place, (_, number) in named { places[number] = place }
  places
}

// Puts an entry on its run's shortlist, if it belongs there. Doing that twice does no harm.
pub fn add(edit state: State, key: EntryKey, entry: Entry) {
  claim identical(state, State { ..old state, shortlists: state.shortlists })
  claim if all_are_true(old state) and state.entries.row(key) == some(entry) { all_are_true(state) }

  if entry.stage is not :waiting | :settled { return }
  if not state.shortlists.up_to_date.has((key.0, key.1)) { return }

  quarantined = state.is_quarantined(key.0, entry.test.name)
  if standing.is_broken(entry.attempts, quarantined) { state.shortlists.broken.put(key, ()) }
  if entry.stage is :waiting and attempts.include(entry.attempts, :failed) and not quarantined {
    (by_name, by_setup) = state.shortlists.keys_for(key, entry)
    state.shortlists.by_name.put(by_name, key.2)
    state.shortlists.by_setup.put(by_setup, key.2)
  }
}

// Takes an entry that's about to change off its run's shortlist. A broken one never changes.
pub fn remove(edit state: State, key: EntryKey, entry: Entry) {
  if entry.stage is not :waiting or not state.shortlists.up_to_date.has((key.0, key.1)) { return }

  (by_name, by_setup) = state.shortlists.keys_for(key, entry)
  state.shortlists.by_name.remove(by_name)
  state.shortlists.by_setup.remove(by_setup)
}

fn Shortlists.keys_for(self, key: EntryKey, entry: Entry) -> (ByName, BySetup) {
  (project, run, number) = key
  places = @places.get((project, run)) else panic("a shortlist has its run's places")
  group = group_of(entry.attempts)
  (
    (project, run, group, places[number]),
    (project, run, group, name_of(entry.test.setup), places[number]),
  )
}

// Call this when a project's quarantine changes.
pub fn Shortlists.mark_stale(edit self, project: Str) {
  _ = @up_to_date.remove_range(:under(project))
}

pub fn Shortlists.are_stale(self, project: Str) -> Bool { @up_to_date.count_under(project) == 0 }

pub fn Shortlists.discard(edit self, run: RunKey) {
  @clear(run)
  @up_to_date.remove(run)
  @places.remove(run)
}

fn Shortlists.clear(edit self, run: RunKey) {
  _ = @broken.remove_range(:under(run))
  _ = @by_name.remove_range(:under(run))
  _ = @by_setup.remove_range(:under(run))
}

// It's none unless the run's shortlist is up to date.
pub fn Shortlists.broken_count(self, run: RunKey) -> Int? {
  if @up_to_date.has(run) { @broken.count_under(run) } else { none }
}

// The numbers of the failures that could be next for a runner with the setup `ready`. In each
// group, that's just the first by name, and the first with that setup.
pub fn contenders(state: State, run: RunKey, ready: Setup?) -> List<Int> {
  claim if all_are_true(state) {
    every number in result { state.is_unconfirmed_at(run, number) }
  }

  Shortlists { up_to_date, by_name, by_setup, .. } = state.shortlists
  if not up_to_date.has(run) { return [] }
  var numbers = List<Int>(), next = by_name.all().under(run).limit(1).to_list()
  while next.first() is some((key, first)) {
    invariant if all_are_true(state) {
      (every number in numbers { state.is_unconfirmed_at(run, number) })
        and every row in next { state.is_unconfirmed_at(run, row.1) }
    }

    group = copy key.2
    numbers.push(first)
    numbers.extend(by_setup.all().under((run.0, run.1, group, name_of(ready))).limit(1).values())
    next = by_name.all().under(run).after((run.0, run.1, group)).limit(1).to_list()
  }

  numbers
}
