// One run of the log, with its rate and what has become of it.
import ./evidence { Reading }
import ./limits { Losses }
import ./logbook { Run }
import ./rates { Rate }

// What has become of a run. One that's in doubt is uneven, or contradicted, or both.
pub type Standing = timing | too_short | moved | counted | in_doubt | replaced | discarded

// `estimate` is the rate, or a rough one if the run has a whole mark but is too short for a rate.
pub data Entry {
  key position: Size,
  run: Run,
  wet: List<Bool>,
  rate: Rate?,
  estimate: Rate?,
  standing: Standing,
}

// What the rest of the log says of a run. It's in play if it has an estimate, and has been neither
// discarded nor replaced by a retest.
pub data Context { is_current: Bool, is_in_play: Bool, is_contradicted: Bool }

pub fn Entry.new(position: Size, run: Run, take wet: List<Bool>, context: Context) -> Entry {
  (rate, estimate) = (rates.rate_of(run), rates.estimate_of(run))
  Entry { position, run, wet, rate, estimate, standing: standing_of(run, rate, estimate, context) }
}

fn standing_of(run: Run, rate: Rate?, estimate: Rate?, context: Context) -> Standing {
  if run.is_discarded { return :discarded }
  if rate is none and context.is_current { return :timing }
  if estimate is none {
    return if run.has_moved { :moved } else { :too_short }
  }

  if not context.is_in_play { return :replaced }
  if context.is_contradicted or rate?.is_steady == false { return :in_doubt }
  if rate is none { :too_short } else { :counted }
}

pub fn Entry.number(self) -> Int { @position + 1 }
pub fn Entry.is_all_open(self) -> Bool { not @wet.has(false) }
pub fn Entry.is_uneven(self) -> Bool { @rate?.is_steady == false }

// Returns its standing, as the table of readings gives it.
pub fn Entry.label(self) -> Str {
  match @standing {
    :timing => "Timing"
    :too_short => "Too short"
    :moved => "Needle moved"
    :counted => "Counted"
    :in_doubt => if @is_uneven() { "Uneven" } else { "Contradicted" }
    :replaced => "Retested"
    :discarded => "Discarded"
  }
}

// Whether an earlier steady reading agrees with it, among those `alike` that had the same water.
// That one needn't be trusted, since a retest replaces one that it agrees with too.
pub fn Entry.is_borne_out(self, alike: [Entry]) -> Bool {
  rate = @estimate else return false
  alike.any(
    earlier => earlier.position < @position
      and not earlier.run.is_discarded
      and earlier.estimate is some(was)
      and was.is_steady
      and was.range.overlaps(rate.range)
  )
}

// Its flow is one that the branches with water could make, if these were their losses.
pub spec fn Entry.fits(self, losses: Losses) -> Bool {
  @reading() is some(reading) and reading.fits(losses)
}

pub spec fn Entry.reading(self) -> Reading? {
  Reading { run: @position, wet: @wet, rate: try @estimate }
}

spec fn Entry.repeats(self, earlier: Entry) -> Bool {
  @position > earlier.position
    and @run.retests.has(earlier.position)
    and @wet == earlier.wet
    and earlier.estimate is not none
    and not earlier.run.is_discarded
}

pub spec fn Entry.agrees_with(self, other: Entry) -> Bool {
  @estimate is some(mine)
    and other.estimate is some(theirs)
    and mine.range.low <= theirs.range.high
    and theirs.range.low <= mine.range.high
}

// One retest can't overrule two readings, unless it agrees with one of those that it repeats.
pub spec fn Entry.stands_in_for(self, earlier: Entry, entries: [Entry]) -> Bool {
  is_only_one = every other in entries {
    if @repeats(other) { other.position == earlier.position }
  }

  is_borne_out = any other in entries { @repeats(other) and @agrees_with(other) }
  @repeats(earlier)
    and not @run.is_discarded
    and @estimate?.is_steady == true
    and (is_only_one or is_borne_out)
}

// A reading is dropped only if it's discarded, or a retest stands in for it.
pub spec fn Entry.is_in_play(self, entries: [Entry]) -> Bool {
  @estimate is not none
    and not @run.is_discarded
    and not any other in entries { other.stands_in_for(self, entries) }
}

// The needle moved after this standstill, with no water in any branch that had none then.
pub spec fn Entry.is_contradicted_by_movement_in(self, later: Entry) -> Bool {
  @run.still_ms is not none
    and later.position > @position
    and later.run.has_moved
    and not later.run.is_discarded
    and every branch, is_wet in later.wet { not is_wet or @wet.get(branch) == true }
}

// It's neither in doubt nor still being timed.
pub spec fn Entry.is_settled(self) -> Bool { @standing is not :in_doubt | :timing }
