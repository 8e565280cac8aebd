// What the customer is told that the hunt has found. The Hunt tab shows these too.
import ../advice { advise }
import ../logbook { Run }
import ../survey { Survey }
import ./phrases { listed, names_of }

pub const not_confirmed = "Not confirmed: the hunt isn't finished, so these findings may change."

pub type WarningKind = unconfirmed | unsealed
pub data Warning { kind: WarningKind, text: Text }

// What every form of the report leads with. The warnings go right under the conclusion.
pub data Heading { conclusion: Text, warnings: List<Warning> }

pub fn heading(survey: Survey) -> Heading {
  claim advise(survey) == :finished or any it in result.warnings { it.text == not_confirmed }

  var warnings = seal_warnings(survey).map(it => Warning { kind: :unsealed, text: it.text })
  if advise(survey) != :finished {
    warnings.insert(0, Warning { kind: :unconfirmed, text: not_confirmed })
  }

  Heading { conclusion: conclusion(survey), warnings }
}

pub fn Heading.text(self) -> Text {
  claim every warning in @warnings { result.contains(warning.text) }

  ([@conclusion] + @warnings.map(it => it.text)).join("\n")
}

// Says in one line where the hunt has got to.
pub fn conclusion(survey: Survey) -> Text {
  // The customer is only given the all clear if every branch is cleared, and no trusted dial
  // turned.
  claim if result == "No leak showed at the meter" {
    every ruling in survey.diagnosis.rulings { ruling.verdict == :cleared }
  }

  claim if any reading in survey.diagnosis.trusted { reading.shows_flow() } {
    result != "No leak showed at the meter"
  }

  // Nor if the log has any mark or movement, however doubtful, that the plumber hasn't disowned.
  claim if result == "No leak showed at the meter" {
    every entry in survey.entries {
      entry.run.is_discarded
        or (not entry.run.has_moved
          and every i in 1..entry.run.taps.size { entry.run.taps[i].is_struck })
    }
  }

  leaks = survey.branches_ruled(:leaking)
  if not leaks.is_empty() {
    if not survey.pipes.has_valves() { return "There's a leak somewhere past the meter" }
    is_more = survey.diagnosis.zones.any(zone => zone.loss.least > 0)
    rest = if is_more { ", with more still to find" } else { "" }
    return "{if leaks.size == 1 { "Leak" } else { "Leaks" }} found: {names_of(leaks, survey)}{rest}"
  }

  suspects = survey.branches_ruled(:suspect)
  if suspects.is_empty() {
    if survey.entries.any(entry => saw_the_dial_move(entry.run)) {
      return "The dial turned, but no steady leak was found"
    }

    return "No leak showed at the meter"
  }

  if survey.diagnosis.total.least <= 0 { return "No leak has been confirmed or ruled out" }
  "There's a leak, and {suspects.size.with_noun("branch is", "branches are")} suspect"
}

fn saw_the_dial_move(run: Run) -> Bool {
  not run.is_discarded and (run.has_moved or run.marks().any(mark => not mark.is_struck))
}

// That a seized valve may not have sealed, and the numbers of the readings that take it to have.
pub data SealWarning { key branch: Size, readings: List<Int>, text: Text }

// A dial that stood still shows that the valve sealed, so only timings are in question.
pub fn seal_warnings(survey: Survey) -> List<SealWarning> {
  timed = survey.entries.filter(entry => entry.standing == :counted and entry.run.still_ms is none)
  var warnings = List<SealWarning>()
  for branch, pipe in survey.pipes.branches {
    if not pipe.is_seized { continue }
    readings = timed
      .filter(entry => survey.pipes.seized_in_the_way(entry.wet).has(branch))
      .map(entry => entry.number())
    if readings.is_empty() { continue }
    noun = if readings.size == 1 { "reading" } else { "readings" }
    text =
      "{pipe.name} won't close, but was closed for {noun} {listed(readings.map(it => "{it}"))}. "
        + "If it didn't seal, these findings may be wrong."
    warnings.push(SealWarning { branch, readings, text })
  }

  warnings
}
