// Ends abandoned runs, and deletes old ones.
import server/http
import server/jobs
import ./endings
import ./runs { RunKey }
import ./state { State, database }

const outcomes_per_step = 5_000

pub fn add_job(edit router: http.Router<Text>) {
  router.background(() => {
    jobs.when_due(
      database,
      state => state.runs.times(it => it.due),
      (state, tx, key) => { step(edit state, key, tx.now, outcomes_per_step) },
    )
  })
}

// A build's outcomes go with its last run. There may be many, so that can take several steps.
fn step(edit state: State, key: RunKey, now: Moment, max_outcomes: Int) {
  claim state.differs_only_in(old state, key.0)

  var run = state.runs.get(key) else panic("a run that's due is there")
  if run.ending is none { return endings.finish(edit state, key, :expired, now) }

  build = (copy key.0, copy run.build)
  if state.runs.count_by(it => it.build, build) == 1 {
    removed = state.outcomes.remove_range(:under(build), max_outcomes)
    if removed.size == max_outcomes {
      run.due_at += 1ms
      return state.runs.put(key, run)
    }
  }

  state.reports.remove(key)
  state.runs.remove(key)
}
