// Writes what the plumber does into the open job's log, and takes it back if he slips.
import extra/undo
import ./jobs
import ./rules/logbook { Logbook }
import ./rules/survey { Survey }

pub helper recorder(survey: Survey) {
  var history = undo.History<Logbook>.new(max_steps: 100)
  var steps_since_valve_moved = 0

  pub live can_undo = @history.can_undo()

  pub fn tap() {
    now = Clock.now()
    record(log => log.tap(now, survey.doubted_here()))
  }

  pub fn record_stillness(watched_ms: Int) {
    record(log => log.record_stillness(watched_ms, survey.doubted_here()))
  }

  pub fn toggle_valve(id: Int) { record(log => log.toggle_valve(id)) }
  pub fn toggle_strike(turn: Size) { record(log => log.toggle_strike(turn)) }
  pub fn toggle_discard(position: Size) { record(log => log.toggle_discard(position)) }
  pub fn finish_run() { record(log => log.finish_run()) }

  pub fn take_back() {
    var log = copy (jobs.current?.log else return)
    @history.undo(edit log)

    // The real valve may have been turned and turned back, so a clock from before then stays stopped.
    if @steps_since_valve_moved == 0 { log.finish_run() } else { @steps_since_valve_moved -= 1 }
    save(log)
  }

  fn record(make_change: fn(edit Logbook)) {
    before = jobs.current?.log else return
    var log = copy before
    make_change(edit log)
    if log == before { return }

    has_valve_moved = log.current.closed != before.current.closed
    @steps_since_valve_moved = if has_valve_moved { 0 } else { @steps_since_valve_moved + 1 }
    @history.record(before)
    save(log)
  }

  fn save(log: Logbook) { jobs.change(job => job.log = copy log) }
}
