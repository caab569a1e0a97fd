import ./helpers { pulling, small_plan }

fn lines(day: Day) -> List<Text> { findings_of(day).map(it => "{it.span.label()} {it.text}") }

test "a sound plan has no findings" { expect lines(Day(small_plan())).is_empty() }

test "a pull is followed through to all that it causes" {
  var beach = small_plan()
  beach.guards[0].is_rookie = true
  beach.towers[1].needs = ["Board", "Radio"]
  beach.guards[1].qualifications = ["Board", "Radio"]
  beach.guards[2].qualifications = ["Radio"]
  expect lines(Day(beach, pulling(32, 610, 680))) == [
    "10:10–10:16 Right is unwatched for 6 min",
    "10:10–10:13 Ann is alone at Near for 3 min",
    "10:13–11:23 Cy sits at Near for 1 h 10 min",
    "10:16–11:26 Ann reaches Far without Board and Radio",
    "10:16–11:26 Ann sits at Far for 1 h 10 min",
    "11:26–11:37 Cy reaches Far without Board",
    "11:31–11:32 Ann gets a break of only 1 min",
  ]
}

test "stretches that are unwatched together count once" {
  var beach = small_plan()
  beach.towers[0].sees = [11]
  found = findings_of(Day(beach, pulling(32, 610, 680)))
  expect found.count(finding => finding.flaw == :unwatched) == 2
  expect Flaw.all.map(flaw => score(found, flaw)) == [6, 0, 0, 2, 1]
}
