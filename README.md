# Lifeguard Tower Rotation

A beach roster that follows guards as they relieve one another from tower to tower, and shows
unwatched water, overlong turns, short breaks, rookies left alone and missing qualifications. It's a
web page with no server, written in Stet, whose pages are experimental. It has only been tried in
Chromium.

    stet run --watch    # serves it, with Node 22.15 or later
    stet test           # runs the tests, some of them in Chromium
    stet prove          # proves the claims
    stet release        # writes the site to site/dist

## Using it

It opens on a sample beach that has two flaws to mend.

- **The day** plays the reliefs on a picture of the beach and on a timeline, and lists what goes
  wrong. To test the plan, click a guard to pull them away, or let crowds slow the walks.
- **Loops** is where you drag towers and guards into order, and enter walking times.
- **Guards** has the rookies and the qualifications, and **Beach** has the hours, the limits, the
  stretches of water and what each tower sees and needs.
- **Cards** has a rotation card for each guard, to print. They show the plan, and never a test.

The plan is kept in the browser, and every edit can be undone until the page is reloaded or another
tab changes the plan. **Plans** saves it to a file, opens one, or starts an empty beach.

## How a day is worked out

The brief leaves these open, so they're this page's choices.

- **Shifts.** Every guard in a loop works the beach's opening hours. Time pulled away isn't part of
  the shift. There are no staggered shifts, and all the loops share one station.
- **Reliefs.** A loop's guards open its towers in order, and any others start at the station. At
  each of the loop's intervals, the longest-rested guard walks to the first tower, whose guard then
  walks to the second, and so on. The last walks back to rest.
- **Delays.** Reliefs stay on the clock, so a slow lap shortens a break. If nobody is back when one
  is due, it goes a minute after someone is. Crowds slow the walks that begin in their hours.
- **Pulls.** A pulled guard goes at once, without a relief, and comes back to the station. If that
  empties a chair that no relief is heading toward, the station sends one as soon as it can.
- **Walks** take as long in either direction, and five minutes until they're timed. Two guards who
  reach a chair together take it a minute apart.
- **A rookie is alone** in a chair unless an experienced guard is watching some of the same water.
- **An unqualified guard** is reported at each such turn, but still counts as watching.
- **A break** is a rest between two walks. Waiting after opening or a pull, or until closing or a
  pull, isn't held to the shortest break.

## What's proved

These hold for every plan and every test of one.

| Rule | Where |
|-|-|
| A guard who isn't pulled leaves a chair only in the minute that another, who has walked there, takes it. No two share a chair. | `relief`, `day` |
| So, with nobody pulled, a chair that's taken at opening is never empty, however slow the walks are. | `day` |
| After opening, a guard gets to a chair only by a walk to it, which takes at least its time and its delay. | `relief`, `day` |
| Every minute of a shift is exactly one of watching, walking or resting, and the three totals add up to the shift. | `day`, `shifts` |
| A stretch is found to be unwatched in exactly the minutes when no guard is in a chair that sees it. Walking and resting never count. | `water` |
| A tower is found to be beyond a guard exactly when they sit in it at some time of the day and lack something that it needs. | `limits` |
| A rookie is found to be alone in exactly the minutes when they are. | `water` |
| Every turn that's over the limit is found, and no other. | `limits` |

## What's only tested

- When reliefs set off, who goes, who starts where and which tower comes next. Generated loops are
  compared with a separate model of chairs and queues.
- Looking up a walk's time and delay, and whether a minute falls in a pull. The proofs take these as
  given.
- Finding breaks, and which are short.
- Turning what's found into the list of findings, the five figures and the cards.
- Editing, undo, saving and files, and all that's drawn. Page tests compare the figures, lanes,
  picture, totals and cards with answers that were worked out by hand. Printing is tested as far as
  the print styles, and not on paper.

## The code

It's in site/src. The rules have no vars or views: `plan` and `trial` are the input, `relief` and
`dispatch` make a `day`, and `shifts`, `water`, `limits`, `findings` and `cards` read it. `desk` and
`playback` hold the state, `chart` and `scene` lay out the drawings, and `app` puts the views
together.

It uses Stet's look, data tables, sortable lists, tabs, dialogs, toasts, tooltips, shortcuts,
MultiSelect, range slider, file button, icons and undo. These parts were left:

- extra/zoomable, since the picture only needs to scroll sideways, and clicks on it pull guards.
- extra/panes, since nothing needs resizing.
- extra/data_table, for the timeline, which is a drawing, and for the cards, which are short lists of
  steps that have to print whole.
