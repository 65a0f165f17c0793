// Gathers what the stored rows say of a run's tests, for its report.
import ./entries { Entry, entry_key }
import ./history
import ./names { Build }
import ./report { Evidence }
import ./runs { RunKey }
import ./state { State }

// What's known of each of the run's tests, in the order of their names.
pub fn of_run(state: State, key: RunKey, build: Build) -> List<Evidence> {
  claim every test in result {
    any number: Int {
      state.entries.row(entry_key(key, number)) is some(entry)
        and test == state.evidence(key.0, build, entry.test.name, entry.attempts)
    }
  }

  claim every number: Int {
    if state.entries.row(entry_key(key, number)) is some(entry) {
      result.has(state.evidence(key.0, build, entry.test.name, entry.attempts))
    }
  }

  rows = state.entries.all().under(key).to_list()
  prove every row in rows { state.entries.row(entry_key(key, row.0.2)) == some(row.1) }
  var tests = List<Evidence>()
  for at, (_, entry) in rows {
    invariant tests.size == at
    invariant every i in 0..at {
      tests[i] == state.evidence(key.0, build, rows[i].1.test.name, rows[i].1.attempts)
    }

    tests.push(of_test(state, key.0, build, entry))
  }

  tests.sort_by(each => each.test[..])
  tests
}

fn of_test(state: State, project: Str, build: Build, entry: Entry) -> Evidence {
  claim result == state.evidence(project, build, entry.test.name, entry.attempts)

  name = entry.test.name
  Evidence {
    test: name,
    attempts: entry.attempts,
    on_build: history.seen(state, (project, build, name)),
    quarantined: state.is_quarantined(project, name),
  }
}
