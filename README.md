# Leak Hunt Log

Every faucet is off, and the water meter is still turning. This page helps a plumber find which
branch of the pipework is leaking. It suits a phone, has no server, and keeps its jobs in the browser.

1. **Pipework.** List the shutoff valves and which feed which, and say how much one turn of the dial is.
2. **Hunt.** Tap the dial at each turn, and a valve's handle whenever you turn the real one. If the
   needle stops, press "The needle has stopped" and watch it. The page shares the loss among the
   branches, and says which valve to try next. It can find several leaks at once.
3. **Report.** Print or copy the leaking and suspect branches, and the daily waste.

To try it without a meter, choose "Practice on a pretend house", whose dial is driven by hidden leaks.

It's written in Stet, whose pages are experimental. It has only been tried in Chromium.

    stet run --watch                    # serves the page, and needs Node 22.15 or later
    stet prove --thorough               # proves the claims
    stet test --thorough --scripts      # runs the tests, some of them in Chromium
    stet release                        # writes the site to site/dist

## Open questions

The brief leaves these open. Each was decided as follows.

- **How sure is "cleared"?** No timing can show that a branch loses nothing. A branch is cleared
  once it can account for at most a tenth of every trusted flow that was timed while it had water.
  So a slower flow that turns up later can make it a suspect again. The report says how much could
  have gone unseen.
- **How good is a reading?** Its margin is 2%, plus 0.3 seconds or half the spread of its turns,
  whichever is more. A dial that looks still is taken to have moved less than a fiftieth of a turn.
  These figures are guesses, and haven't been tried on a real meter.
- **May the plumber overrule a contradiction?** Yes, by discarding a reading that he knows was bad.
  The others then count again, and the report lists that one as discarded.

## The rules

A *branch* is the pipe from one valve as far as the next valves. The *service line* is the branch
that starts at the meter. Each is taken to lose water at a steady rate whenever it has any.

1. A dial turn that spans a valve change is excluded from the rates.
2. Closing a valve isolates exactly the branches downstream of it.
3. Readings that contradict each other prompt a retest, and no branch is cleared on their evidence.
   Readings contradict each other if no losses could explain them all, even where any two agree.

There are some lesser ones too.

- A reading needs two whole turns and 15 seconds. Taps less than 0.3 seconds apart count as one.
- A reading is uneven if its turns differ by more than a fifth plus 0.6 seconds. It clears nothing
  until it's retested, or the odd turn is struck out.
- A stopped dial has to be watched for as long as a turn took in the slowest reading, and for at
  least 10 seconds. An uneven reading goes by its middle turn. If no steady flow has been timed,
  it's at least a minute.
- A new reading with the same branches wet is a retest of any that were in doubt when it began.
  They stay in doubt until it has a steady rate.
- If a log is too tangled to sort out quickly, all its readings are treated as contradicted.
- Changing the pipework reinterprets the earlier readings, which take a new valve to have been open.
  A valve that was closed for a reading can't be removed.
- Undo reaches back to when the Hunt tab was opened, or another browser tab last saved.

A wrong reading that contradicts no other can't be noticed. A faucet that runs all through one
reading, or a valve that doesn't seal, can put the blame on the wrong branch.

## What's proved

- **Turns.** Turning a valve ends the run of taps and starts an empty one. The next tap ends no turn,
  and a turn is always the time between two taps of one run.
- **Isolation.** A branch is dry exactly when it's downstream of a closed valve, and closing one more
  valve changes nothing that isn't downstream of it.
- **Contradictions.** No trusted reading is needed for any contradiction, however many readings that
  involves, and none is uneven.
- **Verdicts.** If the trusted readings are right, each branch's true loss is within its bounds,
  however wrong the other readings are. A branch is called leaking only if it must be losing water,
  and cleared only if it's within the tenth above. If the dial turned in a trusted reading, the
  branches that had water then are never all cleared.
- **Retests.** While a reading is marked as in doubt, the advice is to retest one that is, or first to
  finish the timing that's under way.

The bounds and contradictions are found by the simplex method, which isn't proved. Its every answer
is checked by proved code, and one that fails the check is thrown away.

## What's only tested

- That the page ever trusts a reading or clears a branch, since doubting everything would satisfy the
  proofs. On generated inputs, the bounds are the tightest possible, the contradicted readings match
  a search of every subset, and a plumber who follows the advice ends with exactly the hidden leaks.
- What feeds the proved rules: building the tree from the list of valves, working out rates and
  margins, and leaving out readings that were retested or discarded.
- What uses their answers: marking readings as in doubt, the totals for groups of suspects, gallons
  and money, the report, and all that's drawn and saved.

Nothing tests the print dialog, the buzz at each tap, or that the screen stays awake.

## The code

- site/src/rules/ has no vars or views. In reading order, the reasoning is in pipework, logbook,
  rates, limits, simplex, evidence, disputes, diagnosis, survey and advice.
- site/src/jobs.stet and recording.stet have the state, and site/src/views/ the screens and their tests.

The page uses Stet's look, tabs, dialog, toasts, icons, data_table, tree_view and undo. It leaves
tree_view out of the hunt's map, which is a drawing of pipes with switches that must always show. It
leaves shortcuts, since the dial is a button that the space bar already presses, and combobox, since
a plain select suits a short list of valves on a phone.
