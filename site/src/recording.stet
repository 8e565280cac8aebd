// Writes what the plumber does into the open job's log, and takes it back if he slips.
import extra/undo
import ./jobs
import ./rules/logbook { Logbook }
import ./rules/survey { Survey }

pub helper recorder(survey: Survey) {
  var history = undo.History<Logbook>.new(max_steps: 100)

  pub live can_undo = @history.can_undo()

  pub fn tap() {
    now = Clock.now()
    record(log => log.tap(now, survey.doubted_here()))
  }

  pub fn record_stillness(watched_ms: Int) {
    record(log => log.record_stillness(watched_ms, survey.doubted_here()))
  }

  pub fn toggle_valve(id: Int) { record(log => log.toggle_valve(id)) }
  pub fn toggle_strike(turn: Size) { record(log => log.toggle_strike(turn)) }
  pub fn toggle_discard(position: Size) { record(log => log.toggle_discard(position)) }
  pub fn finish_run() { record(log => log.finish_run()) }

  pub fn take_back() {
    var log = copy (jobs.current?.log else return)
    @history.undo(edit log)
    save(log)
  }

  fn record(make_change: fn(edit Logbook)) {
    var log = copy (jobs.current?.log else return)
    @history.change(edit log, make_change)
    save(log)
  }

  fn save(log: Logbook) { jobs.change(job => job.log = copy log) }
}
