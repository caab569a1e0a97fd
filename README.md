# Lifeguard Tower Rotation

This page helps a beach supervisor plan a day's rotation. You put guards and towers into loops, and
it follows each relief from tower to tower. It shows where water goes unwatched, where a rookie is
left alone, and who sits too long or loses a break. You can then pull a guard away to test the plan,
and print a card for each guard.

It runs in the browser, with no server, and has only been tried in Chromium. It's written in Stet,
whose pages are experimental. To start it, run this with Node 22.15 or later, and open
http://127.0.0.1:8080.

    stet run --watch

## Your first plan

The page opens on a sample beach with two flaws. The figures along the top say that Unqualified
turns is 4 and Rookie alone is 1 h 48 min, and the other five are None. The list of findings says
why: "Dev reaches Inlet without Rescue board" and "Theo is alone at Jetty for 27 min". If you've
used the page before, choose **Plans** and then **Open the sample**.

1. **Replace Dev.** Under **Guards**, set Dev's loop to "Off today" and Sam's to "South loop". Sam
   has every qualification, so Unqualified turns becomes None.
2. **Part the two rookies.** Set Theo's loop to "South loop" and Wren's to "North loop". All seven
   figures are now None, and **The day** says "Nothing goes wrong all day."
3. **Pull a guard.** Under **The day**, leave the clock at 10:43, and choose Marisol under "Pull a
   guard away". The page says "Testing: Marisol away 10:43–11:43". Unwatched water is 14 min,
   Overlong turns is 3, Short breaks is 2 and No break is 2. One finding is "Jetty Rip is unwatched
   for 14 min". Choose **End test**, and the figures are None again.
4. **Print the cards.** Choose **Print cards**. There are eight, and Noor's is first. It begins with
   Dune, 10:00–10:33, "Wait for Wren, walk 3 min to Cove".

For your own beach, choose **Plans** and **Start an empty beach**, and fill in these screens.

- **Beach** has the hours, the limits, the handover, the stretches of water, and what each tower
  sees and needs.
- **Guards** has the rookies, the qualifications, each guard's hours and who leaves on time.
- **Loops** is where you drag towers and guards into order, and enter the walking times, with each
  tower's walk to the station.

**The day** then plays the reliefs on a picture and a timeline. There you can also click a guard to
pull them away, or let crowds slow the walks. **Cards** shows what will be printed.

## The rules

### What must always hold

- A guard who's walking or resting never counts as watching.
- Every minute of a shift is exactly one of watching, walking or resting.
- Qualifications are checked at every tower that a guard reaches.
- Unless they're pulled, a guard leaves a chair only as their relief arrives and takes it. So no end
  of a shift ever empties a chair, and no two guards share one.
- Nobody works before their start or after going home, and every minute that they work past their
  end is reported.
- Where everyone works from opening to closing, Handover makes no difference to how anyone moves.
- A card's "Go home" line gives the minute that its guard really goes.
- What's typed changes only the thing that it was typed for.
- Every plan that the page has ever saved still opens, with the same day and the same cards.
- No plan is replaced and lost without your being asked first.

### How guards move

- **Hours.** A guard starts at Opening or a picked time, and ends at Closing or a picked time. A
  picked end must come after a picked start, in a file too. For the day these are cut to the beach's
  hours, and what was entered stays. A guard who's left with no minutes is off today, like one in no
  loop. A shift is the guard's hours and any time held over, less any time pulled away.
- **Arriving.** The guards whose hours begin at opening open their loop's towers in order. The
  others come to the station at their start, and can be sent out a minute later. All loops share one
  station.
- **Reliefs.** At each of a loop's intervals, its longest-rested guard walks to the first tower,
  whose guard then walks to the second, and so on. The last walks back to rest. Reliefs stay on the
  clock, so a slow lap shortens a break. If nobody is back when one is due, it goes a minute after
  someone is. A loop with no towers sends nobody.
- **Walks.** A walk takes as long in either direction, and five minutes until it's timed. Crowds
  slow the walks that begin in their hours. Two guards who reach a chair together take it a minute
  apart.
- **Cover.** A chair needs cover if it's empty or its guard is due off. Unless someone is walking to
  it or to a tower before it, the station sends a relief as soon as it can. Cover goes round the
  chair's own loop, and never skips to the chair or comes from another loop.
- **Handing over.** A guard whose end is before closing is due off from Handover minutes before it,
  unless a chair in their loop was empty the minute before. The station doesn't send out a guard
  who's due off. One who's relieved while due off walks straight to the station, and that round of
  reliefs stops.
- **Going home.** A guard who's at the station goes home at their end, and isn't sent out in that
  minute. Anyone else goes home on reaching it, with no minute of rest, unless they leave on time.
- **Leaving on time.** A guard with the tick "Leaves on time" goes home at their end, without having
  to reach the station. Until then the tick changes nothing, even a minute before. A walk that it
  cuts short counts up to their end. If that walk led to a tower, the round stops, even if they'd
  have arrived in that very minute. One who's in a chair is held over until they're relieved, and
  then goes home from the chair, and that round stops too. So a tick alone doesn't keep a minor
  within capped hours: Held over has to be None as well.
- **Pulls.** A pulled guard goes at once, and comes back to the station, unless the pull ends at or
  after their end. A pull takes only minutes when the guard would be there, which includes time held
  over, with any crowds.

### What the page finds

Findings are listed in order of time. The figures for water and rookies are the minutes on the clock
that their findings cover, and the other five count findings.

- **Unwatched water** is a stretch that no guard in a chair can see.
- **An unqualified turn** is each turn at a tower that needs something the guard lacks. That guard
  still counts as watching, and as company for a rookie.
- **A rookie is alone** in a chair unless an experienced guard is watching some of the same water.
  One shared stretch is company.
- **An overlong turn** is longer than "Longest turn in the chair".
- **A short break** is a rest between two walks that's shorter than "Shortest break". Waiting after
  a start or a pull, or until going home, closing or a pull, isn't a break.
- **No break** is found once for each spell of work that's longer than "Longest without a break". A
  spell runs from a guard's first minute of watching or walking since their start or a proper rest,
  to the end of their last before the next proper rest, going home or closing. A proper rest is any
  unbroken rest that's at least the shortest break, even a wait after a start or a pull. Time pulled
  away isn't rest, and it and shorter rests count toward the spell's length.
- **Held over** is found once for a guard who works past their end, from that end until they go
  home, are pulled, or the beach closes. Every other check applies to those minutes too.

Two things are no finding, but keep the day from saying that nothing goes wrong.

- **An untimed walk** is named if someone starts it in the day shown, once for both directions.
- **A pull that takes no minute** gets the notice "This pull tests nothing: Sam isn't on shift
  then". It stays, so that it can be moved.

### The cards

- Each guard who works today has a card, with their turns and rests in order, and a time to go home
  if that's before closing. If the plan leaves water unwatched, a card that lists it comes first.
- The cards show the plan, and never a test, so none says "Called away". Nothing stops printing.
- A finding is a warning on the stop where it begins. Held over goes on the last stop, and No break
  that begins with a walk goes on the rest before it.
- An untimed walk reads "walk about 5 min to Jetty (not timed)". A walk that leaving on time cuts
  short has its whole minutes, and going home from a chair reads "Wait for Kai, then go home".
- A card that's longer than a sheet runs on to the next without its name.

### On the screen

- A pull ends when its guard is off today, or gets another name by an Undo, a Redo or another tab. A
  pull or the crowds end when the beach's hours no longer reach them.
- A lane says "Pulled" for the part of the pull that's within the guard's hours. For a pull that
  begins while they're held over, it says so until the pull ends or they would have gone home.
- Whenever the time of day moves, the timeline scrolls sideways to keep its marker in view.
- In both of the timeline's views, a label that doesn't fit its block is cut with "…", or left out.
  A number that ends a name is kept wherever it has room, as in "To… 11", and so it is in a lane's
  name. In the narrowest blocks the cut part goes above the number.
- Loops says how long breaks are only where all of a loop's guards work the whole day. One who's
  left with no minutes stays in the loop as "off today", and isn't counted.
- What's typed in a field is entered by Enter, by leaving the field, or by starting a drag. A
  walking time that isn't yet entered is dropped if another tab gives its field to another walk.
- A qualification is entered as it's typed, and a suggestion is taken only by picking it. A comma
  separates qualifications as they're typed, so "CPR, level 2" is two of them.
- A qualification's capitals and outer spaces don't matter, whether it's typed, in a file or kept in
  the browser. It takes the capitals of its first mention in the plan, towers before guards, and
  repeats and blanks are dropped.

### Saving

- The plan is kept in the browser, but only a file is a safe copy, since a browser that's killed can
  lose the last minute of edits. **Plans** saves it to a file, or opens one.
- Every edit can be undone until the page is reloaded or another tab changes the plan.
- "Earlier plans" brings back any of the last ten plans that were replaced, even after a reload. The
  oldest drops out when another is set aside, even if you then Undo.
- If the browser's store is too full to keep a replaced plan, or is blocked, you can save the plan
  to a file, which leaves the question open, or replace it anyway, or leave it as it is. Nothing is
  asked about the untouched sample or empty beach, a plan that's under "Earlier plans" already, or
  one that replaces itself.
- A plan can't be read if two things in it share an id, which is their hidden number, or if it lacks
  a part, such as what a tower sees or needs, a guard's rookie mark or qualifications, or a loop's
  interval. Such a file is refused, and so is one with a field that the page doesn't know. Such an
  earlier plan isn't listed.
- If the kept plan can't be read, the page says so and shows the sample. The next edit moves the old
  text to the browser's key `plan.unread`, which the page can't open.
- What older plans lack may be missing. "Longest without a break" is then 180 minutes, Handover is
  20, a guard starts at Opening or ends at Closing, and "Leaves on time" is unticked. A guard or a
  tower that names no loop is in no loop.
- A file that times a walk twice gives the first time.

## What's proved

The proofs cover what's worked out from a plan, and hold for every plan, with or without a pull or
crowds. A sentence marked † supposes that no two things share an id.

| What's proved | Where |
|-|-|
| The rules under "What must always hold" are proved, down to the one on Handover. For that one, the proof is that a guard who works all day is never due off, and is there whenever they aren't pulled. | `day`, `relief`, `shifts`, `findings` |
| So with nobody pulled, a chair that's taken at opening is never empty, however slow the walks are. That's every chair of a loop that has a guard for each at opening (†). | `day` |
| Each guard is there in just the minutes that the rules on hours, going home, leaving on time and pulls give, and their three totals add up to their shift. | `plan`, `trial`, `duty`, `relief`, `day`, `shifts` |
| The towers are opened in order (†). After that, a guard gets to a chair only by a walk to it, and only in their own loop. Each walk leads where the rules say and takes the time that they give, unless it's cut short. | `plan`, `trial`, `relief`, `day` |
| A guard is due off just when the rule on handing over says. A loop sends someone out just when a relief or cover is due and it has a guard to send, and it sends the longest-rested. | `duty`, `call_out`, `dispatch`, `day` |
| The findings have every flaw of the seven kinds, with its stretch or guard and its exact times, and nothing else. They're in order, none is there twice (†), and the figures sum them up rightly. | `water`, `shifts`, `work`, `limits`, `findings` |
| So a finding covers each minute of unwatched water, and each minute that a guard sits unqualified or past the limit. One finding covers all of any work that goes on past the limit with no proper rest. | `findings` |
| The untimed walks are just those that someone starts and nobody has timed, once each. A pull is found to test nothing just when it takes no minute (†). | `walks`, `shifts` |
| A day is judged sound just when it has water to watch, and has no finding, untimed walk or pull that tests nothing. | `verdict` |
| Just the guards who work today have a card, with all of their stops at the right times and towers, and a warning on the right stop for each of their findings (†). A stop before an untimed walk ends with "(not timed)". | `cards` |
| With nobody pulled, as on every printed card, the time to go home is right, and no stop ends with "Called away". | `shifts`, `cards` |
| The card of unwatched water has just the unwatched findings, in order, each with its stretch's name and its times. | `cards` |
| Cutting a pull or the crowds to the beach's hours changes nothing while the beach is open, and ends them if no minutes are left. | `trial` |
| A plan that's read from a file or the browser has no id twice, and adding a stretch, tower, guard or loop never repeats one. | `plan_file`, `edits` |

## What's only tested

- It's only tested that the plan is what you typed or opened. That covers editing, undo, saving,
  older plans, damaged files, earlier plans, the question about a full store, and the capitals of
  qualifications, which the proofs compare letter for letter. It also covers that removing and
  moving things keeps ids distinct, and that a plan mentions nothing that it hasn't got.
- It's only tested that the screen and the paper show the answers rightly, and that each view is
  given the right day. Page tests compare them with answers that were worked out by hand, and
  measure that things fit. One of them follows "Your first plan".
- The wording of the findings and the cards is only tested, apart from the two phrases in the table.
  That includes the missing qualifications, whom to wait for, where to walk next and for how long,
  and the warnings' words and times. So are a card's heading and tags, the order of the cards, and
  that no guard has two.
- A lap's length, the breaks that Loops promises, the minutes of a lane that say "Pulled", and the
  longest turn, shortest break and lost rest in the totals are only tested.
- It's only tested that a day is the same with and without ticks until a ticked guard's end, that a
  pull stays with the guard who was chosen, and that working out a day never crashes.

The proved rules are tested too. Random beaches are compared with separate, plain models of the day,
the findings and the cards.

Three things are beyond the tests. Touch is tried on Chromium's emulated screen and not a real one,
printing is tried as far as the print styles and not on paper, and a label's "…" on the timeline was
checked only in pictures.

## The code

    stet test           # runs the tests, some of them in Chromium
    stet prove          # proves the claims
    stet release        # writes the site to site/dist

The code is in site/src, and each module's tests are beside it.

- The rules have no vars or views. `plan` and `trial` are the input, where a trial is what the page
  calls a test. `relief` and `dispatch` make a `day`, and `shifts`, `work`, `walks`, `water`,
  `limits`, `findings` and `cards` read it. `verdict` judges a day, and `outlook` sums up a loop.
- The state is in `desk` for the plan and its history, `trial_state` for the pull and crowds,
  `shelf` for earlier plans, and `playback` for the clock. `plan_file` reads a saved plan.
- `chart` and `scene` lay out the drawings, and `app` puts the views together.
- `call_out` and site/src/proofs are only for the prover, and proofs/found keeps long searches.
- The tests share their beaches in helpers.tests, and their steps on the page in pages.tests.
  day_model.tests is the model of a day. Keep each model and spec function apart from the code that
  it checks, so that one slip can't change both.

The page uses Stet's look, data tables, sortable lists, tabs, dialogs, toasts, tooltips, shortcuts,
MultiSelect, range slider, file button, icons and undo. It leaves extra/zoomable, since the picture
only scrolls sideways and clicks on it pull guards, and extra/panes, since nothing needs resizing.
The timeline is a drawing and the cards have to print whole, so neither is an extra/data_table.
