# Reviews

## 2027-01-08, at 32f17d0

Two bugs were seen, and the program wasn't changed. The examples use the ticket's house: the meter
feeds House and Yard, House feeds Toilet, and a turn is 0.1 gallon. "Timed at 8 s" means three taps,
8 s apart. Only the valves that are named are closed.

### What was tried

- 6,000 generated hunts through the rules, with 2 to 15 valves, up to four leaks, late taps and
  drifting pressure. Half had seized valves, and half a spoiled reading. None went on and on. With no
  spoiled reading, none blamed a sound branch or cleared a leak of over a ninth of the loss.
- Every pair of leaking branches, at three ratios, with each valve seized or none, on the ticket's
  house and the typical one. That found bug 1.
- On the page: contradictions, Undo, discarding, adding a valve after the hunt, a second tab, a
  reload, a damaged save, full storage (it warns), the largest dial size and price, and refused
  entries by mouse and by touch. The last found bug 2.
- The report in Chromium's print layout, from dark mode and with long names. Nothing was cut off.
- Size: a tap takes under 0.4 s with 100 valves and 103 contradicted readings, or with 500 saved jobs.

### Bugs

**1. With a seized valve and two leaks, the hunt ends early, and a sound branch stays suspect.**

- *Input.* Toilet is seized. It loses 864 gal a day, the service line loses 216, and Yard is sound.
  Follow the page: all open is timed at 8 s, House closed at 40 s, Yard closed at 8 s, and all open
  at 8 s.
- *Right answer.* Before its last step, the page should ask for House and Yard to be closed together.
  Both will close. The ticket ends the hunt when no step is left, and keeps as suspects the branches
  "that couldn't be told apart". Yard can be: when that reading is taken unasked, at 40 s, the page
  clears Yard and puts the service line at "210 to 222 gal a day".
- *What it did.* It finished, with "No other valve would settle House, Toilet and Yard. Toilet won't
  close." That's false of Yard, and tells the plumber to stop. The customer's report has "Suspect:
  Yard, up to 84 gal a day" and "Leaking: Service line, 127 to 222 gal a day", and no "Not confirmed".
- *How often.* In 102 of the 1,284 two-leak hunts with one valve seized, a sound branch was left
  suspect though no seized valve joined it to a leak. It never happened in the 204 with none seized.
  In the typical house, with Sprinklers seized and losing 360 turns an hour and the service line 90,
  House main, Water heater, Kitchen, Bathroom and Toilet are all sound, and all stay suspect.

**2. A bad price still gets only "This isn't valid", if it's left by clicking a tab.**

- *Input.* On Pipework, type "dear" or "4.125" as the price, and click Report with a mouse.
- *Right answer.* Words that say what's allowed, as the ticket's case 7 asks. They do come on moving
  to another field, or pressing "Go to the meter".
- *What it did.* It showed "Price of 1,000 gal: This isn't valid." and nothing more. A dial size of
  "1/10", left by clicking Hunt, gets the same bare words, and the hunt opens with the old size.

### For the owner to decide

README.md allows each of these, apart from where it's noted. Each was tried, and could hurt a user.

- **A valve that never sealed clears its own branch, even once it's ticked.** Only Toilet leaks. All
  open is timed at 10 s, and House closed is still. Toilet's handle turns but doesn't seal, so Toilet
  closed is timed at 10 s. The plumber reopens it, ticks "Won't close", and times all open at 10 s.
  The finished report has "Leak found: House", and lists Toilet both as cleared and as a valve that
  won't close. Should a tick point out the readings that had that valve closed?
- **A faucet in one reading with a valve closed gets a sound branch blamed.** Only Toilet leaks. All
  open is timed at 10 s, House closed is still, Toilet closed is timed at 20 s because of a faucet,
  and all open at 10 s. The finished report has "Leaks found: House and Toilet". Should the reading
  that blames a branch be taken twice?
- **Undo ends a contradiction with no retest, and leaves no trace.** All open is still for 60 s, and
  is then timed at 10 s. After three presses of Undo, the finished report has "No leak showed at the
  meter". A discarded or struck reading is at least listed.
- **A contradiction behind a seized valve holds the hunt open.** All open is timed at 20 s, Toilet
  closed at 10 s, Toilet is opened and ticked, and all open is timed at 20 s again. The report stays
  "Not confirmed", with no waste, until a reading is discarded or the tick comes off. That follows
  SPEC.md's retest, where the ticket would end the hunt.
- **A fast dial reads low, with no warning.** Taps 0.25 s apart are counted as 17,280 gal a day, which
  is half the flow. At 0.7 s a turn, with one tap in five missed, it's 9,874 for a true 12,343.
- **A long watch is easily lost.** Leaving the Hunt tab abandons it. So does a save in another browser
  tab, even to another job, which README.md doesn't say. That ended a watch 1,500 s into its 1,728,
  with no message.
- **A dial size that's typed just before a reload is lost, with no message.** Every amount in the
  report then goes by the old size.
- **One job that can't be read hides all the others.** The first screen says so.

## 2027-01-08, a second look, at 723b066

One new bug was seen, and the program wasn't changed, so the two above are still open. The house and
the words are as above.

### What was tried

- The released site in Chromium, by mouse and by touch on an emulated phone. Touching the list of
  valves found bug 3. No real phone was tried.
- Numbers typed in English and German, odd valve names, a browser with no buzz or wake lock, a job
  deleted from another tab, and killing the browser during a timing, which lost no tap.
- A report of 60 readings and long notes, printed to a PDF of five pages. No row was lost.
- 3,500 generated hunts on all three scales, with no seized valve. 500 were clean, and the rest had
  missed taps, two faucets, a valve that doesn't seal, or a leak that grew, began or was mended
  partway. The clean ones and those with missed taps blamed no sound branch. All 3,500 had the same
  steps and copied report as at f7a18ad, before there were seized valves, as the ticket asks.
- 3,024 hunts with one or two leaks, exact taps and no seized valve, by whole turns and by tenths.
  Where one ended with suspects, each other arrangement was tried, and none would have settled any.

### Bugs

**3. On a phone, one touch on a blank part of a valve's row removes the valve, with no warning.**

- *Input.* Use a touch screen 390 wide. Finish the ticket's case 1, so that Toilet is seized and the
  report has "Suspect: House and Toilet". Open Pipework, where the rows show names and no buttons.
  Touch Toilet's row once, near its right end, 315 to 345 from the screen's left edge.
- *Right answer.* The row is picked, and shows its buttons. The page says "Pick one to edit or remove
  it", and nothing is drawn where the finger lands. A touch in the middle of the row does just pick it.
- *What it did.* It removed Toilet and its tick, with no question or message. Undo is disabled, and a
  reload doesn't bring it back. The report became "Leak found: House", with no "Not confirmed" and no
  "Valves that won't close". That's the wrong blame that the ticket was written to prevent.
- *Also.* In a new typical house, the same touch removes Kitchen, whether it's held for an instant or
  for 0.2 s. A second touch there removes Bathroom, which has moved up into its place.

### For the owner to decide

Each was tried on the page, and could hurt a user.

- **"It moved" records nothing, so an all clear stands.** All open is still for 60 s. The plumber
  watches again, and presses "It moved". The hunt stays finished, and the report still has "No leak
  showed at the meter". Branches that a standstill cleared with House closed stay cleared in the same
  way. Should the button put that standstill in doubt, or at least ask for a timing?
- **A leak that speeds up gets a sound branch blamed, though the last step noticed.** Only House
  leaks. All open is timed at 10 s, House closed is still, and Toilet closed is timed at 10 s. All open
  is then 9 s, which contradicts reading 1, and the retest is 9 s too. The finished report has "Leaks
  found: House and Toilet". README.md takes leaks to be steady. Where they grew by half partway, 47 of
  500 hunts blamed a sound branch. When a retest overrules the first reading, should the readings
  between them be taken again?
- **Checking a repair wipes the finding from the report.** The hunt ends with "Leak found: Toilet".
  The plumber mends it, sees the dial still with every valve open, and does the two more watches that
  the page asks for. The finished report has "The dial turned, but no steady leak was found", with
  Toilet cleared and no waste. Nothing tells him to print it first.
- **A job with no valves blames the service line.** "Go to the meter" is disabled until one is listed,
  but the Hunt tab isn't. Two timings there give a finished "Leak found: Service line", which a
  customer could take as a reason to dig.
- **Tenths can be too rough to clear a branch.** README.md says this only of hundredths, and gives
  tenths as a cure. Only House leaks, and each timing is the two tenths that the page asks for, at
  exactly 8 s each. The finished report has "Suspect: Toilet, up to 11 gal a day". The last prompt does
  say "Longer timings might."
- **A watch doesn't count time while the page is suspended,** as it may be during a phone call. After
  30 s frozen, a watch with 57 s left went on from where it was.
- **A valve that was closed by mistake can never be removed, after one tap of the dial.** It's refused
  with "That valve was closed for a reading", even once that reading is discarded.
