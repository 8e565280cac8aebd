# Leak Hunt Log

Every faucet is off, and the water meter is still turning. This page helps a plumber find which
branch of the pipework is leaking. He times the meter's dial while he closes valves, and the page
shares out the loss, says which valve to try next, and writes the customer's report. It can find
several leaks at once. It suits a phone, has no server, and keeps its jobs in the browser.

## Running it

The page is written in Stet, whose pages are experimental. It has only been tried in Chromium.

    stet run --watch                    # serves it at http://127.0.0.1:8080, with Node 22.15 or later
    stet prove --thorough               # proves the claims
    stet test --thorough --scripts      # runs the tests, some of them in Chromium
    stet release                        # writes the site to site/dist

To try it without a meter, choose "Practice on a pretend house", whose dial is driven by hidden leaks.

## Hunting a leak

Press "Start a job", and go through its three tabs.

1. On **Pipework**, list the shutoff valves and which feed which, and say how much one turn of the dial
   is. If a valve has seized, edit it and tick "Won't close", and the hunt works around it.
2. On **Hunt**, do as the next step says. Tap the dial at each turn, or on a slow one at each tenth or
   hundredth, and tell the page whenever you turn a valve. If the needle stops, press "The needle has
   stopped", watch it, and then say whether it moved. The hunt ends by checking its findings with
   every valve open.
3. On **Report**, print or copy the leaking and suspect branches, and the daily waste.

### A worked hunt

Start a job, and add three valves: House fed by the meter, Toilet fed by House, and Yard fed by the
meter. Set "One turn of the dial" to 0.1 gallons, and press "Go to the meter".

| The page says | You press | Then you |
|-|-|-|
| Time the dial with every valve open | | Tap the dial three times, 8 s apart. |
| Close House | "I've closed House" | Tap it three times, 40 s apart. |
| Open House, and close Toilet | "I've opened House" and "I've closed Toilet" | Tap it three times, 40 s apart. |
| Close Yard | "I've closed Yard" | Press "The needle has stopped", wait 40 s, and press "It never moved". |
| Open Toilet and Yard, and time the dial again | "I've opened Toilet" and "I've opened Yard" | Tap it three times, 8 s apart. |

The hunt is now finished. Press "See the report" and then "Copy as text", and the text has these
lines. A test takes the same steps with exact taps, so your own figures may differ a little.

    Leaks found: Toilet and Yard

    Estimated waste: about 1,080 gal a day
    In 30 days: about 32,400 gal

    Leaking: Toilet, 818 to 913 gal a day
    Leaking: Yard, 206 to 222 gal a day

    Cleared: Service line and House. A loss of up to 4.4 gal a day in a cleared branch could have gone unseen.

    1. All open: 2 turns in 16.0 s, 1,080 gal a day (Counted)
    2. House closed: 2 turns in 80.0 s, 216 gal a day (Counted)
    3. Toilet closed: 2 turns in 80.0 s, 216 gal a day (Counted)
    4. Toilet and Yard closed: Still for 40.0 s, under 4.4 gal a day (Counted)
    5. All open: 2 turns in 16.0 s, 1,080 gal a day (Counted)

## The rules

A *branch* is the pipe from one valve as far as the next valves, and the *service line* is the branch
that starts at the meter. Each branch is taken to lose water at a steady rate whenever it has any. A
valve that's ticked "Won't close" is *seized*.

The plumber chooses a *scale*, and taps at each of its *marks*. A mark is also the stretch from one
tap to the next. A *reading* is either a *timing* of some marks or a *watch* of the needle, and a
watch in which it never moved is a *standstill*. A reading is *trusted* if the page lists it as
"Counted", and *in doubt* if it's "Uneven" or "Contradicted".

### What must always hold

1. No time that spans a change of valve or scale is in any rate.
2. Closing a valve isolates exactly the branches downstream of it.
3. Readings that contradict each other prompt a retest, and no branch is cleared on their evidence.
4. A seized valve is always open, and the page never asks for it to be closed.
5. While the page has any step to ask for, the report says "Not confirmed" under its conclusion.
6. The customer is never told "No leak showed at the meter" if the log has a mark or a moving needle
   that wasn't struck out or discarded. The report says "The dial turned, but no steady leak was
   found" in its place.

### Timing the dial

| | Whole turns | Tenths | Hundredths |
|-|-|-|-|
| A timing needs 15 seconds, and | 2 turns | 2 tenths | 8 hundredths |
| Its total distance may be out by | nothing | 1/500 turn | 1/1,000 turn |
| A still needle moved less than | 1/50 turn | 1/500 turn | 1/1,000 turn |
| A watch lasts as long as the slowest timing would take for | 1 turn | 1/10 turn | 1/20 turn |

- Taps that are less than 0.3 seconds apart count as one.
- A timing's margin is 2% of its time, plus 0.3 seconds or half the spread of its marks, whichever is
  more. Its flow is at least its least distance over its most time, and at most the reverse.
- A timing that has less than it needs is never trusted, but it can still contradict other readings.
  Its margin is a fifth of its time plus 0.6 seconds.
- A timing is uneven if its marks differ by more than a fifth plus 0.6 seconds. It clears nothing
  until it's retested, or the odd mark is struck out.
- A job is on whole turns until another scale is chosen, and the choice is saved with it. Choosing
  another stops the clock and abandons any watch, and does nothing else to the readings, the verdicts
  or the valves to turn next. Each reading keeps the scale that it was taken on.
- The page offers the next finer scale, if there is one, while the clock has run over a minute since
  the last tap, or a watch that has begun has over three minutes left. At other times it offers the
  next coarser, if the last mark of the timing under way, struck out or not, took under two seconds.
  It never changes the scale by itself, and an offer isn't a step of the hunt.

### Watching the needle

- The page says how long a watch will take before it begins. That goes by the table, for the scale
  that's chosen now, and an uneven or short timing goes by its middle mark. It's rounded up to whole
  seconds, and is at least ten. Until a steady flow has been timed, it's long enough for the all clear.
- A standstill gives the *all clear* if it lasts a minute, and also limits the unseen loss to 10 gal a
  day, or 40 L on a liter meter. Thirty minutes is always enough. That goes by the standstill's own
  scale, by the dial's size as it's set now, and by the loss as the report gives it, which is rounded
  up to a thousandth of a turn a day. So a cubic foot by whole turns takes 1,294 s, since 1,293 s
  would be reported as "up to 11 gal a day".
- A standstill is only a *glance* if it lasted under a quarter of the watch that its scale calls for
  now, as it may have once a slower flow has turned up. It's still trusted, but the page may ask for
  its arrangement again. A full watch limits the unseen flow to a fiftieth of the slowest, so a
  quarter of one limits it to 8%, which is still within the tenth that clears a branch.
- Either end of a watch stops the clock. "It moved" logs the reading "Needle moved", which has no
  rate, retests nothing and is never retested.

### Contradictions and retests

- Readings contradict each other if no losses could explain them all, even where any two agree. Any
  reading can contradict, retest or confirm another, whatever their scales.
- "Needle moved" contradicts each earlier standstill that had water in every branch that has it now,
  and no other reading.
- If a log is too tangled to sort out quickly, all its readings are treated as contradicted.
- A new timing or standstill is a retest of the readings with the same branches wet that were in doubt
  when it began. They stay in doubt, and can still contradict others, until it has a steady rate. If
  there are two or more, it also has to agree with one of them. So it takes two timings to overrule
  two standstills, even if the needle has moved since.
- The plumber may overrule a contradiction by discarding a reading that he knows was bad, or by
  striking out or undoing all of its marks. The others then count again.
- Undo reaches back 100 steps at most, and no further than when the Hunt tab was opened or another
  browser tab last saved. Undoing a valve or a scale leaves the clock stopped, since the real valve
  may have been turned or a mark gone by.

### Clearing branches and ending the hunt

- No timing can show that a branch loses nothing. A branch is cleared once it can account for at most
  a tenth of every trusted flow that was timed while it had water. So a slower flow that turns up
  later can make it a suspect again. If those that would be cleared must lose over a tenth of the
  whole between them, none is.
- The *check on the cleared branches* comes before the last step, if a trusted reading shows flow and
  those branches together could be losing over a tenth of the least that the whole property is. It's
  a reading with every valve that feeds only cleared branches shut off, and the others open. It isn't
  asked for if a trusted reading already has just those branches wet.
- If a trusted reading shows flow, the *last step* is to time the dial again with every valve open.
  That reading has to be trusted, and later than every trusted one with a valve closed. It also has to
  agree, within their margins, with an earlier steady one with every valve open, which may have been
  retested since, but not discarded.
- If none shows flow, the last step is a trusted standstill with every valve open that gives the all
  clear. It may be anywhere in the log.

### Seized valves

- Only an open valve can be ticked, whether or not it has water. The tick is saved with the valve, and
  can be taken off at any time. Neither that nor ticking it stops the clock, or changes a reading, a
  verdict or an amount.
- A step that tests a seized valve, or shuts off a seized suspect, is passed over. One that shuts off
  known leaks or cleared branches closes those valves that it can, and for cleared branches that
  includes the valves beyond a seized one. A trusted reading that differs only in shutting off more of
  them, as one from before the tick may, does for that step too.
- If a valve is seized and the usual steps run out, each suspect is *singled out* before the check on
  the cleared branches. That takes up to two readings with water on just the way to it, one without it
  and one with it. Suspects that must be losing water and have always had it together are skipped. If
  any other is left after that, the known leaks are singled out too.
- With one or two steady leaks, the hunt doesn't end while another arrangement of the working valves
  would clear a suspect. Branches that couldn't be told apart stay suspect, and if one is a seized
  valve's own, the last prompt names that valve.
- A retest that needs a seized valve closed is passed over, and its reading stays in doubt. If that
  reading is in a contradiction, the hunt stays open, and the others in it are retested until they're
  borne out. The page then says which valve is in the way, and waits for a reading to be discarded or
  the tick to come off.
- If a trusted timing names a seized valve as closed, the Hunt tab and every form of the report warn,
  near the conclusion, that it may not have sealed. There's one warning for each valve, with all its
  readings. A reading doesn't name a valve that was behind another closed one.

### The list of valves

- Changing the pipework reinterprets the earlier readings, which take a new valve to have been open.
- A valve that was closed for a reading can't be removed. For any other, the page first asks, by name.
- A touch only presses a button that was drawn before the finger landed. So a finger picks a row
  before it can edit or remove it.
- While no valve is listed, the one branch is "Whole property". If it leaks, the conclusion is
  "There's a leak somewhere past the meter", and the last prompt says to list the valves.

### The report

- Every form of the report lists the seized valves and the discarded readings, and says how much could
  have gone unseen in a cleared branch. It says how many of a reading's marks were struck out, but not
  what was undone.
- A printed lower bound is rounded down and an upper one up, in water or money. Timed flows and
  "about" figures are rounded to the nearest. The decimals go by the nearest figure in either case,
  so 9.96 is "about 10" and "at least 9".

## Limits

- A wrong reading that contradicts no other can't be noticed. The last step catches a faucet that ran
  through just the first reading, unless it's within the margins. One that runs through a reading
  with a valve closed, or a valve that doesn't seal, can still put the blame on the wrong branch.
  There's only a warning of that if the valve is then ticked.
- A seized valve's own branch can't be told from the one that feeds it, unless a reading from before
  the tick did so. If it's cleared but can't be shut off, the check on the cleared branches doesn't
  test it.
- A contradiction that needs a seized valve closed keeps the report "Not confirmed", perhaps with no
  waste, until a reading is discarded or the tick comes off.
- A leak that speeds up during the hunt can get a sound branch blamed. If the last step notices, and a
  retest overrules the first reading, those between them aren't taken again.
- Checking a repair in the same job wipes the finding from the report, which then says that no steady
  leak was found. Nothing says to print it first.
- Undoing a reading ends its contradiction with no retest, and leaves no trace in the report.
- A valve that was closed for a reading can't be removed, even if that was one tap by mistake, and has
  been discarded.
- A watch is abandoned, with no message, on leaving the Hunt tab, and so by going to tick a valve. It
  is too when another browser tab saves, even to another job. A timing isn't.
- A watch doesn't count time while the page is suspended, as it may be during a phone call.
- The margins are guesses, and haven't been tried on a real meter.
- A very fast dial is accepted, with no warning. At 0.75 seconds a mark or less, a missed tap doesn't
  make a reading uneven, so its flow comes out too low. Under 0.3 seconds, half the taps or more are
  taken for bounces. The pretend house's dial is too fast to tap by hundredths.
- The shortest reading by hundredths has margins of over a tenth if a mark takes under about 2.5
  seconds, and so does one of two tenths at about 8 seconds each. A sound branch can then stay
  suspect, until it's timed for longer.
- On a phone, the map scrolls sideways once valves are more than five deep.
- Saved jobs aren't checked as they load. One that's edited by hand can make its screen panic. If one
  job can't be read, none can, and the first screen says so.
- A dial size is saved on leaving its field, so one that's still being typed is lost on a reload.
- A bad price or dial size that's left by clicking a tab gets only "This isn't valid", and not what's
  allowed. The old one stays.

## What's proved

A *run* is one stretch of taps, or one watch of the needle. A reading is *right* if the leaks were
steady, no faucet ran, the closed valves sealed, and the true flow was within its margins.

- **Marks.** Whatever turns a valve or changes the scale ends the run of taps and starts an empty one,
  so the next tap ends no mark. In a run that's under way, a tap adds just the mark since the last,
  unless it's a bounce or the clock was put back. A watch is a run of its own. Striking changes
  only that mark, and discarding only that run. Nothing else about a finished run changes.
- **Rates.** A timed run has a rate exactly when it has the unstruck marks that its scale needs, and
  15 seconds of them. Its flow, its bounds and whether it's uneven come from those marks and its
  scale alone, by the figures above. A standstill's ceiling goes by its own scale too.
- **Scales.** Choosing the same scale changes nothing. Choosing another leaves the same runs as
  stopping the clock, with the same ones trusted and contradicted, and the same verdicts and amounts.
  Given the time and what's left of a watch, the scale that's offered is the one that the rule says.
- **The list of valves.** Adding, editing, moving or removing a valve changes just the feeders that it
  should, and never leaves a loop or a missing feeder. The pipework that's built from such a list
  has one branch for each valve, with its name and its tick, on the feeder that was listed. Only
  removing a valve takes one off a job's list, and the page does that only after a question has been
  answered yes, though that proof rests on Stet's experimental model of a page.
- **Seized valves.** No change to a job leaves a seized valve closed. A tick is refused exactly when
  the valve is closed. Ticking or unticking changes nothing else in the job, so the log and its clock
  are as they were, and a rename or a move keeps every tick. Pipework that differs only in its ticks
  gives the same verdicts and amounts. No step has a seized valve among those to close, and no branch
  is singled out unless a valve is seized.
- **Isolation.** A branch has water exactly when no valve on its listed route from the meter is closed.
  Closing one more valve changes nothing that isn't downstream of it.
- **Retests.** Every run that has a rate is trusted or in doubt, unless it's been discarded or
  replaced by a retest that meets the rule above. Readings that no losses could explain, short runs
  included, prompt a retest, once any timing that's under way is over. So does an uneven reading,
  unless it contradicts nothing and needs a seized valve closed. If a contradicted reading needs one
  closed, the page may say that the valve is in the way, in place of asking for a retest. A new run
  only retests readings that were found to be in doubt, though that proof rests on Stet's
  experimental model of a page.
- **Contradictions.** The verdicts and amounts rest on the trusted readings alone. None of those is
  uneven, or takes part in a contradiction, however many readings that involves. Readings that were
  discarded or replaced are left out of this. A standstill that "Needle moved" contradicts is listed
  as "Contradicted" until it's discarded or retested, and so clears nothing.
- **Verdicts.** If the trusted readings are right, the true loss of each branch, of each group of
  suspects and of the whole property is within its bounds, however wrong the other readings are. A
  branch is called leaking only if it must be losing water, and cleared only if it's within the tenth
  above. If the dial turned in a trusted reading, the branches that had water then are never all
  cleared. The conclusion is never "No leak showed at the meter" while the log has a mark that's
  neither struck out nor discarded, or a "Needle moved" that isn't discarded.
- **The last step.** A hunt is never finished until that step is done, and it isn't asked for once
  it is. So one that has found a loss is only finished once two readings with every valve open agree.
  Say that a faucet spoils one such reading, so that it agrees with no other. If the rest are right,
  a finished hunt calls no sound branch leaking. A hunt is never finished while the check on the
  cleared branches is owed. Until a steady flow has been timed, the watch that's asked for is long
  enough for the all clear.
- **The copied report.** "Copy as text" names every leaking or suspect branch, with its verdict and
  the amount for it or its group. It says "Not confirmed" whenever the hunt isn't finished. The waste
  is "about" the mean of the trusted flows with every valve open, brought within the bounds on the
  whole loss. With no such flow, it's "at least" some figure. If the trusted readings are right, that
  figure is no more than the true loss, and waste is never quoted where there's none.

The bounds and contradictions are found by the simplex method, which isn't proved. Its every answer
is checked at run time by proved code, and one that fails the check is thrown away.

## Where the proofs stop

- Nothing proves that a finished hunt has tried every arrangement that would help.
- The claims about rates take a saved job's taps to be in order, and those about the list take it to
  be a tree, as the page always leaves them.
- The claims about marks cover the log's own methods. Undo puts back an earlier log, and it's only
  tested that this never lets a mark span a change of valve or scale.
- Striking out or undoing every mark of a run ends its contradiction, as discarding it does.
- A claim says nothing of a call that panics or never ends. Indexes and sums are guarded at run time.

## What's only tested

- **Finding leaks.** Doubting everything would satisfy the proofs, so it's only tested that the page
  ever trusts a reading or clears a branch. On generated inputs, the bounds are the tightest possible,
  and the contradicted readings match a search of every subset. A plumber who follows the advice ends
  with exactly the hidden leaks, where there are one or two of a like size. With a mix of scales,
  that's tested for one leak, within the limit on quick hundredths above. The uncleared branches can
  account for nine tenths of the loss.
- **The steps.** Following the advice comes to an end on generated houses whose leaks are steady, with
  or without a faucet in the first reading, or else with valves that seize before or during the hunt.
  Tests also cover which valves to turn next, how suspects are grouped, and that the check on the
  cleared branches is asked for only when it's owed.
- **Readings.** Tests cover a watch's exact length, what counts as a glance, a short run's margin, and
  which label a reading gets if it isn't counted. They show that "It moved" logs its reading, which
  contradicts no more than the rule says. They also show that choosing a scale does no more to the
  labels and the valves to turn than stopping the clock.
- **Seized valves.** One leak is narrowed down to the branches that no other valve can part. With two
  leaks, timed exactly by whole turns, no arrangement that's left at the end would clear a suspect,
  whether the valves seized before or during the hunt. Tests also cover which step comes in place of
  one that needs a seized valve, the words that name such valves, and the warning that one may not
  have sealed. They show that a tick leaves the branches in their order and the readings with their
  labels.
- **The list of valves.** Tests show that a fair change is accepted, and that the valve that's removed
  is the one that the question named. They also cover the rules about names and order, and what a
  touch presses.
- **The report.** Tests cover turning flows into gallons and money, and show that a printed bound is
  never tighter than the one that was worked out. The step that rounds up or down is proved, but not
  the choice of which. The rest of the report's words are only tested too, including which branches
  its headline names and its list of those that are cleared.
- **The page.** Undo is only tested, and so is all that's drawn and saved, including the report on the
  screen and on paper.

Nothing tests the print dialog, the buzz at each tap, or that the screen stays awake.

## The code

The rules are in site/src/rules/, which has no vars or views. It's best read in this order.

| Modules | What they do |
|-|-|
| pipework, scale, logbook, meter, job, practice | They hold what's saved: the valves, the taps and the dial. |
| rates | It gives a run its flow and its margins. |
| limits, simplex, evidence | They find what some readings allow each branch to lose. |
| retests, contradictions, movement | They find the readings that have been replaced or contradicted. |
| diagnosis | It gives each branch its verdict. |
| entry, survey | They gather all that follows from a job, which is what the rest goes by. |
| watch, advice, steps/, offer | They say how long to watch, what to do next, and when to change scale. |
| amount, shares, words/, report | They put it into figures and words. |

The longer proofs are in site/src/rules/proofs/. The state is in site/src/jobs.stet and
recording.stet, and the screens are in site/src/views/.

Each module's tests are beside it, and four files have only what tests share. helpers.tests has a
visit to a meter, plumber.tests follows the advice, drawn.tests draws a reading, and driver.tests
takes a plumber's steps on the page.

The page uses Stet's look, tabs, dialog, toasts, icons, data_table, tree_view and undo. It leaves
tree_view out of the hunt's map, which is a drawing of pipes with switches that must always show. It
leaves shortcuts, since the dial is a button that the space bar already presses, and combobox, since
a plain select suits a short list of valves on a phone.
