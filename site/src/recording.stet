// Writes what the plumber does into the open job's log, and takes it back if he slips.
import extra/undo
import ./jobs
import ./rules/logbook { Logbook }
import ./rules/scale { Scale }
import ./rules/survey { Survey }

pub helper recorder(survey: Survey) {
  var history = undo.History<Logbook>.new(max_steps: 100)

  // Counts the steps since a valve or the scale was changed.
  var steps_since_change = 0

  pub live can_undo = @history.can_undo()

  pub fn tap() {
    (now, doubted) = (Clock.now(), survey.doubted_here())
    record(log => log.tap(now, doubted))
  }

  pub fn record_stillness(watched_ms: Int) {
    doubted = survey.doubted_here()
    record(log => log.record_stillness(watched_ms, doubted))
  }

  pub fn record_movement() { record(log => log.record_movement()) }
  pub fn toggle_valve(id: Int) { record(log => log.toggle_valve(id)) }
  pub fn choose_scale(scale: Scale) { record(log => log.choose_scale(scale)) }
  pub fn toggle_strike(mark: Size) { record(log => log.toggle_strike(mark)) }
  pub fn toggle_discard(position: Size) { record(log => log.toggle_discard(position)) }
  pub fn finish_run() { record(log => log.finish_run()) }

  pub fn take_back() {
    shown = copy (jobs.current?.log else return)
    var log = copy shown
    @history.undo(edit log)

    // The real valve may have been turned and turned back, or a mark gone by while another scale
    // was chosen, so an earlier clock stays stopped.
    if @steps_since_change == 0 { log.finish_run() } else { @steps_since_change -= 1 }

    // What another tab has just logged isn't this one's to take back.
    jobs.change(job => if job.log == shown { job.set_log(copy log) })
  }

  fn record(make_change: pure fn(edit Logbook)) {
    (before, after) = jobs.change(job => {
      was = copy job.log
      var log = copy was
      make_change(edit log)
      job.set_log(log)
      (was, copy job.log)
    }) else return

    if after == before { return }
    is_change =
      after.current.closed != before.current.closed or after.current.scale != before.current.scale
    @steps_since_change = if is_change { 0 } else { @steps_since_change + 1 }
    @history.record(before)
  }
}
