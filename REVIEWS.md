# Reviews

## 2027-01-09, of b87f823

One bug was found. Everything below was seen on the built page, in Chromium.

### What was tried

- 200 random beaches with shifts, ticks and untimed walks, each also with a pull and crowds, against
  a separate model of README.md's rules. The findings, the minutes in the totals, and the cards'
  stops and "Go home" lines all matched.
- Files that were cut short, doubled or missing a field, odd minutes, and look-alike qualifications.
- Dragging, 260 Undos, replacing plans and bringing them back, a second tab, a full browser store
  and a damaged kept plan.
- The marker at 320 to 1400 pixels, Guards on a phone, and printing to PDF in dark mode.
- 60 towers and 160 guards over 16 hours. It opened in about a second, and each step took less.

### Bug: a file that lacks a tower's needs or a guard's rookie mark opens, and passes as safe

- **Input.** Save the sample to a file. Delete `"needs":["Rescue board"],` from Inlet and
  `"is_rookie":true,` from Theo. Open the file under Plans.
- **Right answer.** It's refused, and the plan stays as it was. README.md says that a file is
  refused if it lacks a part of a plan, and that "only what older plans lack may be missing". Older
  plans have both of these fields.
- **What it did.** It opened the file with no warning. Unqualified turns went from 4 to None, and
  Rookie alone from 1 h 48 min to None. The day said "Nothing goes wrong all day", and no card had a
  warning, though Dev still sits at Inlet with no Rescue board.

Either deletion is accepted by itself. So is a missing `sees`, `qualifications` or `interval`, which
is taken as no water, no qualifications or 30 minutes.

### For the owner to decide

1. **A guard who leaves on time can still be kept for hours.** This is README.md's open question.
   In the sample, end Dev and Imani at 16:00, and tick Imani. She sits at Plaza 15:32–18:00, on a
   card that's tagged "Leaves on time". It's reported as Held over.
2. **A ticked guard takes a chair even a minute before their end,** and is then held in it. In the
   ticket's case 5, time the walk from Cove to Jetty at 8. Noor takes Jetty at 13:14, and goes home
   at 13:29. At 9 she goes home at 13:15. That follows "until their end, the tick changes nothing".
3. **A comma splits a qualification in two,** though README.md says that it's entered as it's typed.
   Have Dune need "CPR, level 2", and give North loop's guards "CPR, level 1" and "Oxygen, level 2".
   They all pass as qualified for Dune, since each holds "CPR" and "level 2".
4. **A look at the oldest of ten earlier plans can lose it.** With ten under "Earlier plans", bring
   back the last in the list, press Undo, and reload. Nine are left, and that one is gone for good.
5. **With the browser's store full, replacing a plan loses it.** "Start an empty beach" goes ahead,
   and only then does the page say that it couldn't save. After a reload there's no earlier plan.
6. **A kept plan that can't be read can't be had back from the page,** as README.md says. After one
   edit the warning goes too, and the text is only under the browser's key `plan.unread`.
7. **A file may time one walk twice.** Add a walk of 30 minutes from Dune to Station to the sample's
   file. It opens, and the 30 is ignored without a word. A guard's name may be blank in a file too.
8. **A card that's longer than a sheet runs on to the next, with no name there.** Open the sample
   7:00–21:00, with North loop's reliefs every 15 minutes. Noor's last stops are on a second sheet.
