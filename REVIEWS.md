# Reviews

## 2027-01-09, of b87f823

One bug was found. Everything below was seen on the built page, in Chromium.

### What was tried

- 200 random beaches with shifts, ticks and untimed walks, each also with a pull and crowds, against
  a separate model of README.md's rules. The findings, the minutes in the totals, and the cards'
  stops and "Go home" lines all matched.
- Files that were cut short, doubled or missing a field, odd minutes, and look-alike qualifications.
- Dragging, 260 Undos, replacing plans and bringing them back, a second tab, a full browser store
  and a damaged kept plan.
- The marker at 320 to 1400 pixels, Guards on a phone, and printing to PDF in dark mode.
- 60 towers and 160 guards over 16 hours. It opened in about a second, and each step took less.

### Bug: a file that lacks a tower's needs or a guard's rookie mark opens, and passes as safe

- **Input.** Save the sample to a file. Delete `"needs":["Rescue board"],` from Inlet and
  `"is_rookie":true,` from Theo. Open the file under Plans.
- **Right answer.** It's refused, and the plan stays as it was. README.md says that a file is
  refused if it lacks a part of a plan, and that "only what older plans lack may be missing". Older
  plans have both of these fields.
- **What it did.** It opened the file with no warning. Unqualified turns went from 4 to None, and
  Rookie alone from 1 h 48 min to None. The day said "Nothing goes wrong all day", and no card had a
  warning, though Dev still sits at Inlet with no Rescue board.

Either deletion is accepted by itself. So is a missing `sees`, `qualifications` or `interval`, which
is taken as no water, no qualifications or 30 minutes.

### For the owner to decide

1. **A guard who leaves on time can still be kept for hours.** This is README.md's open question.
   In the sample, end Dev and Imani at 16:00, and tick Imani. She sits at Plaza 15:32–18:00, on a
   card that's tagged "Leaves on time". It's reported as Held over.
2. **A ticked guard takes a chair even a minute before their end,** and is then held in it. In the
   ticket's case 5, time the walk from Cove to Jetty at 8. Noor takes Jetty at 13:14, and goes home
   at 13:29. At 9 she goes home at 13:15. That follows "until their end, the tick changes nothing".
3. **A comma splits a qualification in two,** though README.md says that it's entered as it's typed.
   Have Dune need "CPR, level 2", and give North loop's guards "CPR, level 1" and "Oxygen, level 2".
   They all pass as qualified for Dune, since each holds "CPR" and "level 2".
4. **A look at the oldest of ten earlier plans can lose it.** With ten under "Earlier plans", bring
   back the last in the list, press Undo, and reload. Nine are left, and that one is gone for good.
5. **With the browser's store full, replacing a plan loses it.** "Start an empty beach" goes ahead,
   and only then does the page say that it couldn't save. After a reload there's no earlier plan.
6. **A kept plan that can't be read can't be had back from the page,** as README.md says. After one
   edit the warning goes too, and the text is only under the browser's key `plan.unread`.
7. **A file may time one walk twice.** Add a walk of 30 minutes from Dune to Station to the sample's
   file. It opens, and the 30 is ignored without a word. A guard's name may be blank in a file too.
8. **A card that's longer than a sheet runs on to the next, with no name there.** Open the sample
   7:00–21:00, with North loop's reliefs every 15 minutes. Noor's last stops are on a second sheet.

## 2027-01-09, second review, of a18ffd4

One new bug was found. This review looked at how input reaches the plan, and didn't model the day
again. Everything below was seen on the released page, in Chromium, whose touch screen was emulated.

### What was tried

- Typing in a field and then, with no Enter, dragging, tapping, printing or reloading.
- Touch and keyboard use, shortcuts inside fields, double clicks, Undo during a drag, and typing
  while the day plays.
- Correcting a qualification in place, the sliders at their ends and through an Undo, and sorting
  the totals.
- A tab that's frozen or left and gone back to while another edits, a blocked store, and a killed
  browser.
- Names with markup, emoji or right-to-left letters. Files in other encodings, or with repeated
  fields, nulls or huge ids. Printing while a message is on screen. Playing a day of 75 guards.

### Bug: on a touch screen, a walking time that's typed just before a drag goes to another walk

- **Input.** Open the sample on a touch screen, 390 or 820 pixels wide. Under Loops, tap Cove's "walk
  from Dune", and change 3 to 9. With no Enter, drag Jetty above Cove by its handle. Tap Cards.
- **Right answer.** Dune to Cove is 9, since that's the walk that it was typed for, and Cove to Jetty
  is still 3. Short breaks and No break are None. That's what a mouse gives, or Enter before the drag.
- **What it did.** With no warning, Dune to Cove stayed at 3, and the 9 replaced the 3 of Cove to
  Jetty. Noor's card says "walk 9 min to Cove" from Jetty, Short breaks is 14, and No break is 4. The
  wrong time is still there after a reload.

The same drag spoils other fields. A 14 that's typed for Jetty to Station goes to Cove to Station,
which nobody has timed, and the cards give it as timed. A 6 that's typed for Cove to Station is lost.

### For the owner to decide

1. **A pull that misses its guard's hours looks like a test that passed.** README.md names this gap.
   In the ticket's swap, make nobody a rookie and give Dev Rescue board. At 10:43, choose Sam under
   "Pull a guard away". The page says "Testing: Sam away 10:43–11:43" and "Nothing goes wrong all
   day", but Sam starts at 13:00. Pulled at 14:00, he leaves water unwatched for 6 min.
2. **The timeline can cut a tower's name down to another's.** Use the page's own names, Tower 1 to
   Tower 12, with reliefs every 28 minutes, at 1100 pixels wide. Turns at Tower 11 read "Tower 1",
   with no sign that they're cut.
3. **A killed browser loses its last edits without a word,** as README.md says. A guard who was
   renamed two seconds before had the old name again. A reload also loses a walking time that's
   been typed but not yet entered.
4. **Earlier plans of one beach can't be told apart.** Two versions of the sample both read "Bring
   back Sandpiper Beach, 6 towers, 9 guards".
5. **After opening a file that's the same as the plan, Undo takes back an edit.** Tick Dev, and open
   a file of that plan. The page says "Undo brings back the plan before it", and Undo unticks Dev.
6. **On a phone, a finding may lead to the wrong end of the picture.** At 390 pixels, tap "Dev
   reaches Inlet without Rescue board". The clock goes to 11:10, but Dev is off the screen's edge.
