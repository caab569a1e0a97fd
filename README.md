# Lifeguard Tower Rotation

A beach roster that follows guards as they relieve one another from tower to tower, and shows
unwatched water, overlong turns, short breaks, work with no break, guards held over, rookies left
alone and missing qualifications. It's a web page with no server, written in Stet, whose pages are
experimental. It has only been tried in Chromium.

    stet run --watch    # serves it, with Node 22.15 or later
    stet test           # runs the tests, some of them in Chromium
    stet prove          # proves the claims
    stet release        # writes the site to site/dist

## Using it

It opens on a sample beach that has two flaws to mend.

- **The day** plays the reliefs on a picture of the beach and on a timeline, and lists what goes
  wrong. To test the plan, click a guard to pull them away, or let crowds slow the walks. Whenever
  the time of day moves, the timeline scrolls sideways to keep its marker in view.
- **Loops** is where you drag towers and guards into order, and enter walking times, with each
  tower's walk to the station. It says how long breaks are only where all of a loop's guards work
  the whole day. One who's left with no minutes stays in the loop as "off today", and isn't counted.
- **Guards** has the rookies, the qualifications, each guard's hours and who leaves on time.
  **Beach** has its own hours, the limits, the handover, the stretches of water and what each tower
  sees and needs.
- **Cards** has a rotation card for each guard, to print. If the plan leaves any water unwatched, a
  card that lists it comes first. They show the plan, and never a test, and nothing stops printing.

The plan is kept in the browser, and every edit can be undone until the page is reloaded or another
tab changes the plan. **Plans** saves it to a file, opens one, or starts an empty beach. It also
brings back any of the last ten plans that were replaced, even after a reload.

- What's typed in a field is entered by Enter, by leaving the field, or by starting a drag, and only
  changes the thing that it was typed for. A walking time that isn't yet entered is dropped if
  another tab gives its field to another walk.
- A qualification is entered as it's typed, though it takes the capitals that the plan already uses.
  A comma separates qualifications as they're typed, so "CPR, level 2" is two of them. A suggestion
  is taken only by picking it.
- A qualification's capitals and outer spaces don't matter in a file or a kept plan either. It takes
  the capitals of its first mention, towers before guards, and repeats and blanks are dropped.
- A file is refused if it has a field that the page doesn't know, or lacks a part of a plan, such as
  what a tower sees or needs, a guard's rookie mark or qualifications, or a loop's interval. A kept
  or earlier plan that lacks a part can't be read, and such an earlier plan isn't listed.
- What older plans lack may be missing. "Longest without a break" is then 180 minutes, Handover is
  20, a guard starts at Opening or ends at Closing, and "Leaves on time" is unticked. A guard or a
  tower that names no loop is in no loop.
- A guard's picked end must come after their picked start, in a file too.
- A pull ends when its guard is off today, or gets another name by an Undo, a Redo or another tab.
  A pull or the crowds end when the beach's hours no longer reach them.
- While a pull takes no minute from its guard, the test's notice adds "This pull tests nothing: Sam
  isn't on shift then", and The day doesn't say that nothing goes wrong. Time held over, with any
  crowds, counts as on shift. The pull stays, so that it can be moved.
- If a plan that would go under "Earlier plans" can't be kept there, because the browser's store is
  full or blocked, the page says so before replacing it. It can then be saved to a file, which leaves
  the question open, or replaced anyway, or left as it is. Nothing is asked about the untouched
  sample or empty beach, a plan that's under "Earlier plans" already, or one that replaces itself.
- In both of the timeline's views, a label that doesn't fit its block is cut with "…", or left out.
  A number that ends a name is kept wherever it has room, as in "To… 11", and so it is in a lane's
  name. In the narrowest blocks the cut part goes above the number.
- Only a file is a safe copy. A browser that's killed can lose the last minute of edits. If the kept
  plan can't be read, the page says so and shows the sample. The next edit moves the old text to the
  browser's key `plan.unread`, which the page can't open.

The owner has accepted these limits:

- The oldest of ten earlier plans drops out when another is set aside, even if you then Undo.
- A file that times a walk twice gives the first time.
- A card that's longer than a sheet runs on to the next without its name.

## How a day is worked out

The brief leaves these open. The owner has settled those on hours, handovers, going home, leaving on
time, cover, untimed walks, company, unqualified guards and work with no break, and the others are
this page's choices.

- **Hours.** A guard starts at Opening or a picked time, and ends at Closing or a picked time. For
  the day these are cut to the beach's hours, and what was entered stays. A guard who's left with no
  minutes is off today, like one in no loop.
- **A shift** is the guard's hours and any time held over, less any time pulled away.
- **Arriving.** The guards whose hours begin at opening open their loop's towers in order. The
  others come to the station at their start, and can be sent out a minute later. All loops share one
  station.
- **Reliefs.** At each of the loop's intervals, the longest-rested guard walks to the first tower,
  whose guard then walks to the second, and so on. The last walks back to rest.
- **Due off.** A guard whose end is before closing is due off from Handover minutes before it. But
  nobody is due off if a chair in their loop was empty the minute before.
- **Handing over.** The station doesn't send out a guard who's due off. From that very minute their
  chair calls for cover as an empty one does, and they watch until they're relieved, however late.
  Relieved while due off, they walk straight to the station, and that round of reliefs stops.
- **Going home.** A guard who's at the station goes home at their end, and isn't sent out in that
  minute. Anyone else goes home on reaching it, with no minute of rest, unless they leave on time.
- **Leaves on time.** A guard with this tick goes home at their end, without having to reach the
  station. Until then, the tick changes nothing, even a minute before. A walk that it cuts short
  counts up to their end, and their card gives the whole walk's minutes. If it led to a tower, that
  round of reliefs stops, even if they'd have arrived in that very minute.
- **A ticked guard in a chair** at their end stays until they're relieved, and is held over for that
  long. They then go home from the chair, with no walk, and that round stops. Their card says "Wait
  for Kai, then go home". So a tick alone doesn't keep a minor within capped hours: Held over has to
  be None too.
- **Held over** is found once for a guard who works past their end, from that end until they go
  home, are pulled, or the beach closes. Every other check applies to those minutes too. The card
  warns of it on the last stop.
- **Delays.** Reliefs stay on the clock, so a slow lap shortens a break. If nobody is back when one
  is due, it goes a minute after someone is. Crowds slow the walks that begin in their hours.
- **Pulls.** A pulled guard goes at once, without a relief, and comes back to the station. If that
  empties a chair that no relief is heading toward, the station sends one as soon as it can. A pull
  takes only minutes when the guard would be there, and if it ends at or after their end, they don't
  come back.
- **A lane says "Pulled"** for the part of the pull that's within the guard's hours. For a pull that
  begins while they're held over, it says so until the pull ends or they would have gone home.
- **Cover** goes round the chair's own loop. It never skips to the empty chair, or comes from
  another loop.
- **Walks** take as long in either direction, and five minutes until they're timed. Two guards who
  reach a chair together take it a minute apart.
- **An untimed walk** is no finding. The day names each that someone starts in the day shown, once
  for both directions, and doesn't then say that nothing goes wrong. A card gives it as "walk about
  5 min to Jetty (not timed)".
- **A rookie is alone** in a chair unless an experienced guard is watching some of the same water.
  One shared stretch is company.
- **An unqualified guard** is reported at each such turn, but still counts as watching, and as
  company for a rookie.
- **A break** is a rest between two walks. Waiting after a start or a pull, or until going home,
  closing or a pull, isn't held to the shortest break.
- **A proper rest** is any unbroken rest that's at least as long as the shortest break, even a wait
  after a start or a pull. Time pulled away isn't rest.
- **A spell of work** runs from a guard's first minute of watching or walking since their start or a
  proper rest, to the end of their last before the next proper rest, going home or closing. Shorter
  rests and pulls inside it count toward its length.
- **No break** is found once for each spell of work that's longer than "Longest without a break".
  The card warns of it on the turn that opens the spell, or on the rest before the walk that does.

These must always hold:

- What's typed changes only the thing that it was typed for.
- Every plan that the page has ever saved still opens, with the same day and the same cards.
- No plan is replaced and lost without your being asked first.
- No end of a shift ever empties a chair.
- Nobody works before their start or after going home, and every minute that they work past their
  end is reported.
- Where everyone works from opening to closing, Handover makes no difference to how anyone moves.
- With nobody ticked, every day and every card is as it was before there was "Leaves on time".
- A card's "Go home" line gives the minute that its guard really goes.

## What's proved

These hold for every plan, with or without a pull or crowds. The proofs cover what's worked out from
a plan. It's only tested that the plan is what you typed or opened, that the screen and the paper
show the answers rightly, and that working out a day never crashes.

Each stretch, tower, guard and loop has a hidden number, its id. A sentence marked † supposes that
no two share one. The last row says how much of that is proved.

| Rule | Where |
|-|-|
| A guard's hours for the day are the hours that were entered, cut to the beach's. | `plan` |
| A guard in a loop is there all through their hours unless they're pulled, and nobody is there before their start. Past their end, an unticked guard stays just until they reach the station or are pulled. Nobody rests past their end, or comes back. | `duty`, `relief`, `day`, `shifts` |
| From their end on, a guard who leaves on time never walks, rests or takes a chair. One who's still in a chair stays until they're relieved or pulled, which may mean until closing. | `duty`, `relief`, `day` |
| The guards whose hours begin at opening open their loop's towers in order (†). Everyone else starts at the station. | `relief`, `day` |
| A guard is due off exactly from Handover minutes before an end that's before closing, if all of their loop's chairs were taken the minute before. | `duty` |
| A guard sits only at their own loop's towers. One who's relieved while due off, and doesn't go home from the chair, walks to the station, and every other walk leads to the loop's next stop. | `plan`, `relief`, `day` |
| A loop sends a guard out for just two reasons: a relief is due by its interval, or a chair needs cover and nobody is walking to it or to a tower before it. A chair needs cover if it's empty or its guard is due off. The loop sends its longest-rested guard who's within their hours and not due off, as soon as it has one. A loop with no towers sends nobody. | `call_out`, `dispatch`, `day` |
| So at each of a loop's intervals someone does set off, if it has towers and a guard at the station who can be sent. | `day` |
| After opening, a guard gets to a chair only by a walk to it. A walk takes just its time and its delay, unless it ends at a chair that another guard takes in that minute, or the walker is pulled or leaves on time. | `plan`, `trial`, `relief`, `day` |
| Unless they're pulled, a guard leaves a chair only in the minute that their relief arrives and takes it. No two share a chair. | `relief`, `day` |
| So no end of a shift ever empties a chair, ticked or not, and only a pull of the guard in it can. With nobody pulled, a chair that's taken at opening is never empty, however slow the walks are. That's every chair of a loop that has a guard for each at opening (†). | `day` |
| A guard who works from opening to closing is never due off, whatever Handover is, and is there whenever they aren't pulled. | `day` |
| Every minute of a shift is exactly one of watching, walking or resting, and the three totals add up to the shift. | `trial`, `day`, `shifts` |
| The findings have every unwatched spell, unqualified turn, spell alone, overlong turn, short break, spell of work over the limit and time held over, each with its stretch or guard and its exact times, and nothing else. They're in order of time. None is there twice (†). | `water`, `shifts`, `work`, `limits`, `findings` |
| So a finding covers each minute in which no guard is in a chair that sees a stretch, since walking and resting never count. One also covers each minute that a guard sits in any tower without all that it needs, sits past the limit, or works past their end. | `findings` |
| If a guard's work goes on for longer than the limit with no proper rest in it, one finding covers all of that work. | `work`, `findings` |
| The untimed walks of a day are just those that someone starts and nobody has timed, once each. | `walks` |
| The figures for water and rookies are the minutes on the clock that their findings cover, and the other five are the numbers of findings. | `findings` |
| Just the guards who work today have a card, with all of their turns and rests in order, at the right times and towers. Each of their findings puts a warning on the stop where it begins (†). Held over goes on the last stop, and No break that begins with a walk goes on the rest before. What a warning says, with its times, is only tested. | `cards` |
| A card has a time to go home just when its guard leaves before closing. With nobody pulled, as on every printed card, it's the minute that they really go. | `shifts`, `cards` |
| A stop that's followed by an untimed walk ends with "(not timed)". | `cards` |
| The lines of the card of unwatched water are the unwatched findings, in their order, each with its stretch's name and its times. | `cards` |
| Cutting a pull or the crowds to the beach's hours changes nothing while the beach is open. If that would leave no minutes, the pull or the crowds end. | `trial` |
| A pull is found to test nothing just when it covers no minute in which its guard would have been there, with the same crowds (†). | `shifts` |
| Ids are checked each time a plan is read from a file or the browser, and it's refused if two things share one. Adding a stretch, tower, guard or loop never repeats an id. | `plan_file`, `edits` |

## What's only tested

- The wording of the findings and of the cards, which includes the missing qualifications, whom to
  wait for, where to walk next and for how long, and that a timed walk isn't called a guess. Random
  beaches are compared with plain models of both, and the warnings' words with worked examples.
- A card's heading and tags, and which minutes of a lane say "Pulled".
- That a day is the same with and without ticks until a ticked guard's end, and that days and cards
  with nobody ticked are as they were. The latter rests on the worked examples and the models.
- That a crew who all work the whole day moves just as it did before there were shifts. It's
  compared with worked examples and the model, and with itself under any Handover.
- The order of the cards, that no guard has two, and that the card of unwatched water is printed.
- That an untimed walk, or a pull that tests nothing, keeps the day from being called sound, and
  that the notice tells of such a pull.
- That removing and moving things keeps ids distinct, and that a plan mentions nothing that it
  hasn't got.
- A lap's length, and the longest turn, shortest break and lost rest in the totals.
- That what's typed is what goes into the plan, and that a pull stays with the guard who was chosen.
  Typing just before a finger's drag is tried on Chromium's emulated touch screen, and not a real one.
- That a sound file is opened and a damaged one refused, and that a replaced plan can be had back.
  Each field of the sample is left out in turn, from a file, the kept plan and an earlier plan.
- That a plan that can't be kept is asked about first. Tests fill Chromium's own store.
- That older plans open, and that a qualification's capitals and outer spaces don't matter. The
  proofs compare qualifications letter for letter, once they've been typed or read.
- Editing, undo and saving, and all that's drawn, including which day each view is given. Page tests
  compare the figures, list, lanes, picture, totals and cards with answers that were worked out by
  hand, and measure that the marker stays in view and the totals, figures and timeline's labels fit.
  No test can see a label's "…", which was checked in pictures. Printing is tested as far as the
  print styles, and not on paper.

The proved rules of movement are also compared with a separate model of chairs and queues, for one
loop and for three at once, on whole days and on staggered shifts, with and without ticks.

## The code

It's in site/src. The rules have no vars or views: `plan` and `trial` are the input, `relief` and
`dispatch` make a `day`, and `shifts`, `work`, `walks`, `water`, `limits`, `findings` and `cards`
read it. `desk` and `playback` hold the state, `plan_file` and `shelf` read and keep plans, `chart`
and `scene` lay out the drawings, and `app` puts the views together. `call_out` and site/src/proofs
are only for the prover, and proofs/found keeps its longer searches.

It uses Stet's look, data tables, sortable lists, tabs, dialogs, toasts, tooltips, shortcuts,
MultiSelect, range slider, file button, icons and undo. These parts were left:

- extra/zoomable, since the picture only needs to scroll sideways, and clicks on it pull guards.
- extra/panes, since nothing needs resizing.
- extra/data_table, for the timeline, which is a drawing, and for the cards, which are short lists
  of steps that have to print whole.
