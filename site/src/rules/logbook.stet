// What the plumber saw and did at the meter, in order.
import json { Json }
import ./scale { Scale }

// Two taps that are closer than this are one bounce of the thumb.
pub const shortest_mark_ms = 300

// If a tap is struck, the mark that it ended is left out.
pub data Tap { at: Moment, is_struck: Bool = false }

// The stretch from one tap to the next. Its run's scale says what part of a turn that is.
pub data Mark { ms: Int, is_struck: Bool = false }

// A stretch of time on one scale, in which no valve moved. The plumber either tapped the marks, or
// watched the needle, which stood still for `still_ms` or else `has_moved`. `retests` has the
// positions of the runs that this one repeats.
pub data Run {
  closed: List<Int> = [],
  scale: Scale = :whole_turns,
  taps: List<Tap> = [],
  still_ms: Int? = none,
  has_moved: Bool = false,
  retests: List<Size> = [],
  is_discarded: Bool = false,
}

pub fn Run.is_empty(self) -> Bool { @taps.is_empty() and @still_ms is none and not @has_moved }

// Both taps of a mark are in the same run, which is why no mark can span a valve change.
pub fn Run.marks(self) -> List<Mark> {
  claim result.size == max(@taps.size - 1, 0)
  claim every i, mark in result { mark.ms == @taps[i + 1].at.ms() - @taps[i].at.ms() }
  claim every i, mark in result { mark.is_struck == @taps[i + 1].is_struck }

  List.filled_by(max(@taps.size - 1, 0), i => Mark {
    ms: @taps[i + 1].at.ms() - @taps[i].at.ms(),
    is_struck: @taps[i + 1].is_struck,
  })
}

// Its taps are in order, and none is a bounce.
pub spec fn Run.is_orderly(self) -> Bool {
  every i in 1..@taps.size { @taps[i].at.ms() - @taps[i - 1].at.ms() >= 300 }
}

// The current run has the valves and the scale as they are now, even before its first tap.
pub type Logbook { pub readonly finished: List<Run> = [], pub readonly current: Run = Run {} }
  // Whatever moves a valve ends the run as it stood, so no mark spans the change.
  claim every method {
    if @current.closed != old @current.closed { @finished == old @runs() and @current.is_empty() }
  }
  // So does whatever changes the scale, and the run keeps the one that it was taken on.
  claim every method {
    if @current.scale != old @current.scale { @finished == old @runs() and @current.is_empty() }
  }
  // A finished run keeps its place, and can only be discarded or restored.
  claim every method {
    every i, was in old @finished {
      @finished.get(i) is some(run) and run == Run { ..was, is_discarded: run.is_discarded }
    }
  }
  // No mark is ever logged that's shorter than a bounce, or runs backward.
  claim every method {
    if old @is_orderly() { @is_orderly() }
  }

pub Logbook is Json

pub fn Logbook.new() -> Logbook {
  claim result.runs().is_empty() and result.current.closed.is_empty() and result.is_orderly()

  Logbook {}
}

// Taps are never added to a watch or a discarded run, where they would count for nothing.
spec fn Logbook.is_orderly(self) -> Bool {
  (every run in @finished { run.is_orderly() })
    and @current.is_orderly()
    and @current.still_ms is none
    and not @current.has_moved
    and not @current.is_discarded
}

// A run keeps its position here for good, and the page numbers it from that.
pub fn Logbook.runs(self) -> List<Run> {
  // Most claims about the log are in terms of this, so it mustn't leave a tap out.
  claim if @current.taps.size > 0 or @current.still_ms is not none or @current.has_moved {
    result == @finished + [@current]
  } else {
    result == @finished
  }

  if @current.is_empty() { @finished } else { @finished + [@current] }
}

// Ends the current run, so that the next tap starts the clock afresh.
pub fn Logbook.finish_run(edit self) {
  claim @finished == old @runs()
    and @current == Run { closed: old @current.closed, scale: old @current.scale }

  @finished = @runs()
  @current = Run { closed: @current.closed, scale: @current.scale }
}

pub fn Logbook.choose_scale(edit self, scale: Scale) {
  claim if scale == old @current.scale {
    identical(self, old self)
  } else {
    @finished == old @runs() and @current == Run { closed: old @current.closed, scale }
  }

  if scale == @current.scale { return }
  @finish_run()
  @current.scale = scale
}

pub fn Logbook.toggle_valve(edit self, id: Int) {
  claim @finished == old @runs() and @current.is_empty()
  claim @current.scale == old @current.scale
  claim every valve: Int {
    (@current.closed.has(valve) == old @current.closed.has(valve)) == (valve != id)
  }

  @finish_run()
  if @current.closed.has(id) {
    @current.closed.retain(other => other != id)
  } else {
    @current.closed.push(id)
  }
}

// `doubted` are the runs that a new run with these valves would be a retest of.
pub fn Logbook.tap(edit self, now: Moment, doubted: [Size] = []) {
  claim @current.closed == old @current.closed
  claim @current.scale == old @current.scale
  claim every i, run in old @finished { @finished.get(i) == run }

  // A valve change leaves the current run empty, so the tap after it ends no mark in any run.
  claim if old @current.is_empty() { @finished == old @finished and @current.marks().is_empty() }
  claim if old @current.is_empty() {
    @current.taps == [Tap { at: now }] and @current.retests == doubted
  }

  // In a run that's under way it adds one mark, unless it's a bounce or the clock was put back.
  spec was = old @current
  claim if was.taps.last() is some(last) {
    ms = now.ms() - last.at.ms()
    if ms >= 300 {
      @finished == old @finished
        and @current == Run { ..was, taps: @current.taps }
        and @current.taps == was.taps + [Tap { at: now }]
        and @current.marks() == was.marks() + [Mark { ms }]
    } else if ms >= 0 {
      identical(self, old self)
    } else {
      @finished == old @runs()
        and @current
          == Run { closed: was.closed, scale: was.scale, taps: [Tap { at: now }], retests: doubted }
    }
  }

  if @current.taps.last() is some(last) {
    elapsed_ms = now.ms() - last.at.ms()
    if 0 <= elapsed_ms < shortest_mark_ms { return }

    // The device's clock has been put back, so this mark can't be timed.
    if elapsed_ms < 0 { @finish_run() }
  }

  if @current.is_empty() { @current.retests = doubted }
  @current.taps.push(Tap { at: now })
}

pub fn Logbook.record_stillness(edit self, watched_ms: Int, doubted: [Size] = []) {
  // A standstill is a run of its own, so no mark is timed across it.
  spec closed = old @current.closed
  spec scale = old @current.scale
  claim @finished == old @runs() + [Run { closed, scale, still_ms: watched_ms, retests: doubted }]
  claim @current == Run { closed, scale }

  @finish_run()
  @finished.push(Run { ..@current, still_ms: watched_ms, retests: doubted })
}

// A watch in which the needle moved is a run of its own too. It has no rate, and retests nothing.
pub fn Logbook.record_movement(edit self) {
  spec closed = old @current.closed
  spec scale = old @current.scale
  claim @finished == old @runs() + [Run { closed, scale, has_moved: true }]
  claim @current == Run { closed, scale }

  @finish_run()
  @finished.push(Run { ..@current, has_moved: true })
}

// Leaves a mark of the current run out of its rate, or puts it back.
pub fn Logbook.toggle_strike(edit self, mark: Size) {
  claim @finished == old @finished and @current == Run { ..old @current, taps: @current.taps }
  claim @current.taps.map(tap => tap.at) == (old @current.taps).map(tap => tap.at)
  claim every i, was in old @current.marks() {
    @current.marks()[i] == Mark { ms: was.ms, is_struck: was.is_struck != (i == mark) }
  }

  if edit @current.taps.get(mark + 1) is some(tap) { tap.is_struck = not tap.is_struck }
}

pub fn Logbook.toggle_discard(edit self, position: Size) {
  claim @runs().size == (old @runs()).size and @current.closed == old @current.closed
  claim @current.scale == old @current.scale
  claim every i, was in old @runs() {
    @runs()[i] == Run { ..was, is_discarded: was.is_discarded != (i == position) }
  }

  if position == @finished.size { @finish_run() }
  if edit @finished.get(position) is some(run) { run.is_discarded = not run.is_discarded }
}

// Whether a valve was moved partway through the mark before the current run.
pub fn Logbook.has_spanning_mark(self) -> Bool {
  previous = @finished.last() else return false
  not previous.taps.is_empty() and previous.closed != @current.closed
}
