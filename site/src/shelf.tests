import ./helpers { text_without_break_limit }

fn draft(number: Int) -> Plan { Plan { name: "Draft {number}" } }

test "the shelf has the last ten plans, once each" {
  var shelf = Shelf {}
  for number in [0, 1, 2, 3, 4, 5, 6, 7, 8, 9, 0, 10, 10] { shelf.add(draft(number)) }
  expect shelf.plans() == [10, 0, 9, 8, 7, 6, 5, 4, 3, 2].map(draft)
}

test "a plan that can't be read doesn't hide the others" {
  expect Shelf { texts: ["damaged", json.encode(draft(1))] }.plans() == [draft(1)]
}

test "a plan that an older version shelved is still there once, when it's replaced again" {
  var shelf = Shelf {
    texts: [text_without_break_limit(draft(2)), text_without_break_limit(draft(1))],
  }

  shelf.add(draft(1))
  expect shelf.plans() == [draft(1), draft(2)]
}
