// Which reading in doubt to take again first.
import ../entry { Entry }
import ../survey { Survey }

// A reading that would need a seized valve closed is passed over. If it's in a contradiction, that
// still has to be settled, but retesting the others again won't do it once they're borne out. So
// it's returned after all, when no other is worth taking.
pub fn next_retest(survey: Survey) -> Entry? {
  doubted = survey.doubted()
  possible = doubted.filter(entry => survey.pipes.can_arrange(entry.wet))
  blocked = doubted.filter(
    entry => survey.is_contradicted(entry) and not survey.pipes.can_arrange(entry.wet)
  )
  useful = possible.filter(entry => blocked.is_empty() or not is_repeated(entry, survey))
  useful.min_by(retest_order) else blocked.min_by(retest_order)
}

// The newest reading goes first, since the valves are already set for it. One that's itself a
// retest goes to the back of the queue, so that no reading is left waiting.
fn retest_order(entry: Entry) -> Int {
  if entry.run.retests.is_empty() { -entry.number() } else { entry.number() }
}

fn is_repeated(entry: Entry, survey: Survey) -> Bool {
  entry.rate?.is_steady == true
    and entry.is_borne_out(survey.entries.filter(it => it.wet == entry.wet))
}
