# Reviews

## 2027-01-08, at 32f17d0

Two bugs were seen, and the program wasn't changed. The examples use the ticket's house: the meter
feeds House and Yard, House feeds Toilet, and a turn is 0.1 gallon. "Timed at 8 s" means three taps,
8 s apart. Only the valves that are named are closed.

### What was tried

- 6,000 generated hunts through the rules, with 2 to 15 valves, up to four leaks, late taps and
  drifting pressure. Half had seized valves, and half a spoiled reading. None went on and on. With no
  spoiled reading, none blamed a sound branch or cleared a leak of over a ninth of the loss.
- Every pair of leaking branches, at three ratios, with each valve seized or none, on the ticket's
  house and the typical one. That found bug 1.
- On the page: contradictions, Undo, discarding, adding a valve after the hunt, a second tab, a
  reload, a damaged save, full storage (it warns), the largest dial size and price, and refused
  entries by mouse and by touch. The last found bug 2.
- The report in Chromium's print layout, from dark mode and with long names. Nothing was cut off.
- Size: a tap takes under 0.4 s with 100 valves and 103 contradicted readings, or with 500 saved jobs.

### Bugs

**1. With a seized valve and two leaks, the hunt ends early, and a sound branch stays suspect.**

- *Input.* Toilet is seized. It loses 864 gal a day, the service line loses 216, and Yard is sound.
  Follow the page: all open is timed at 8 s, House closed at 40 s, Yard closed at 8 s, and all open
  at 8 s.
- *Right answer.* Before its last step, the page should ask for House and Yard to be closed together.
  Both will close. The ticket ends the hunt when no step is left, and keeps as suspects the branches
  "that couldn't be told apart". Yard can be: when that reading is taken unasked, at 40 s, the page
  clears Yard and puts the service line at "210 to 222 gal a day".
- *What it did.* It finished, with "No other valve would settle House, Toilet and Yard. Toilet won't
  close." That's false of Yard, and tells the plumber to stop. The customer's report has "Suspect:
  Yard, up to 84 gal a day" and "Leaking: Service line, 127 to 222 gal a day", and no "Not confirmed".
- *How often.* In 102 of the 1,284 two-leak hunts with one valve seized, a sound branch was left
  suspect though no seized valve joined it to a leak. It never happened in the 204 with none seized.
  In the typical house, with Sprinklers seized and losing 360 turns an hour and the service line 90,
  House main, Water heater, Kitchen, Bathroom and Toilet are all sound, and all stay suspect.

**2. A bad price still gets only "This isn't valid", if it's left by clicking a tab.**

- *Input.* On Pipework, type "dear" or "4.125" as the price, and click Report with a mouse.
- *Right answer.* Words that say what's allowed, as the ticket's case 7 asks. They do come on moving
  to another field, or pressing "Go to the meter".
- *What it did.* It showed "Price of 1,000 gal: This isn't valid." and nothing more. A dial size of
  "1/10", left by clicking Hunt, gets the same bare words, and the hunt opens with the old size.

### For the owner to decide

README.md allows each of these, apart from where it's noted. Each was tried, and could hurt a user.

- **A valve that never sealed clears its own branch, even once it's ticked.** Only Toilet leaks. All
  open is timed at 10 s, and House closed is still. Toilet's handle turns but doesn't seal, so Toilet
  closed is timed at 10 s. The plumber reopens it, ticks "Won't close", and times all open at 10 s.
  The finished report has "Leak found: House", and lists Toilet both as cleared and as a valve that
  won't close. Should a tick point out the readings that had that valve closed?
- **A faucet in one reading with a valve closed gets a sound branch blamed.** Only Toilet leaks. All
  open is timed at 10 s, House closed is still, Toilet closed is timed at 20 s because of a faucet,
  and all open at 10 s. The finished report has "Leaks found: House and Toilet". Should the reading
  that blames a branch be taken twice?
- **Undo ends a contradiction with no retest, and leaves no trace.** All open is still for 60 s, and
  is then timed at 10 s. After three presses of Undo, the finished report has "No leak showed at the
  meter". A discarded or struck reading is at least listed.
- **A contradiction behind a seized valve holds the hunt open.** All open is timed at 20 s, Toilet
  closed at 10 s, Toilet is opened and ticked, and all open is timed at 20 s again. The report stays
  "Not confirmed", with no waste, until a reading is discarded or the tick comes off. That follows
  SPEC.md's retest, where the ticket would end the hunt.
- **A fast dial reads low, with no warning.** Taps 0.25 s apart are counted as 17,280 gal a day, which
  is half the flow. At 0.7 s a turn, with one tap in five missed, it's 9,874 for a true 12,343.
- **A long watch is easily lost.** Leaving the Hunt tab abandons it. So does a save in another browser
  tab, even to another job, which README.md doesn't say. That ended a watch 1,500 s into its 1,728,
  with no message.
- **A dial size that's typed just before a reload is lost, with no message.** Every amount in the
  report then goes by the old size.
- **One job that can't be read hides all the others.** The first screen says so.
