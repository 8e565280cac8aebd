// What follows from the claims of `advise`, and a lemma that they need.
part of advice

// A hunt that has found any loss isn't finished until two readings with every valve open agree.
pub proof fn loss_is_timed_twice(survey: Survey) {
  require survey.diagnosis.total.least > 0
    or any ruling in survey.diagnosis.rulings { ruling.verdict == :leaking }

  claim if advise(survey) returns next and next == :finished {
    any one in survey.entries {
      any other in survey.entries {
        one.position < other.position
          and one.is_all_open()
          and other.is_all_open()
          and one.agrees_with(other)
      }
    }
  }

  prove not all_fit(survey.diagnosis.trusted, Losses { shares: [], divisor: 1 })
  prove any entry in survey.entries {
    entry.standing == :counted and entry.estimate is some(rate) and rate.range.low > 0
  }
}

// Say that a faucet spoiled one reading with every valve open, so that it agrees with no other
// such. If the rest are right, a finished hunt calls no sound branch leaking.
pub proof fn faucet_blames_nothing(survey: Survey, spoiled: Entry, losses: Losses) {
  require survey.entries.has(spoiled) and not spoiled.wet.has(false)
  require every entry in survey.entries {
    if entry != spoiled and not entry.run.is_discarded and entry.estimate?.is_steady == true {
      entry.fits(losses) and (entry.wet.has(false) or not entry.agrees_with(spoiled))
    }
  }

  claim if advise(survey) returns next and next == :finished {
    every branch, ruling in survey.diagnosis.rulings {
      if ruling.verdict == :leaking { losses.shares.get(branch) is some(share) and share > 0 }
    }
  }

  spec trusted = survey.diagnosis.trusted
  if every reading in trusted { not reading.shows_flow() } {
    // A property that loses nothing would explain the readings, so no branch is called leaking.
    prove all_fit(trusted, Losses { shares: [], divisor: 1 })
  } else if is_confirmed(survey.entries, survey.meter) {
    // Trusted readings with the same water agree, so the spoiled one can't be among them.
    prove every entry in survey.entries {
      if entry.is_all_open() { entry.wet == spoiled.wet }
    }

    prove spoiled.standing != :counted
    prove all_fit(trusted, losses)
  }
}

// Whatever the step is, the plumber is never told to close a valve that won't.
pub proof fn seized_are_left_open(survey: Survey) {
  claim if advise(survey) returns next and next.moves(survey) returns asked {
    every move in asked {
      if move.is_closing {
        any branch in survey.pipes.branches { branch.valve == move.valve and not branch.is_seized }
      }
    }
  }

  prove every is_wet in survey.pipes.wet_branches([]) { is_wet }
}

// A survey's claim improves on any losses, so it needs some to start from.
proof fn settled_can_be_explained(survey: Survey, start: Losses) {
  claim any losses: Losses {
    every entry in survey.entries {
      if entry.is_in_play(survey.entries)
          and (entry.is_settled() or not survey.is_contradicted(entry) or entry.fits(start)) {
        entry.fits(losses)
      }
    }
  }
}
