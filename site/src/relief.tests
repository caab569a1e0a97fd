import ./clock { Span }
import ./plan { Loop }
import ./trial { Pull }

const one_chair = Plan {
  name: "Test",
  loops: [Loop { id: 1, name: "Loop" }],
  towers: [Tower { id: 2, name: "Chair", loop_id: 1 }],
  guards: [3, 4, 5].map(id => Guard { id, name: "Guard {id}", loop_id: 1 }),
}

const coming = Post.walking(Walk { from: :station, to: :tower(2), arrives: 605, delay: 0 })
const going = Post.walking(Walk { from: :tower(2), to: :station, arrives: 610, delay: 0 })

test "the first guards take the chairs, and the others rest" {
  expect opening_posts(one_chair, Trial {}) == [:watching(2), :resting(600), :resting(600)]
}

test "a guard stays in the chair until the relief has arrived" {
  before: List<Post> = [:watching(2), coming, :resting(600)]
  expect next_posts(one_chair, Trial {}, before, 604, []) == before
  expect next_posts(one_chair, Trial {}, before, 605, []) == [going, :watching(2), :resting(600)]
}

test "a relief who's pulled as they arrive frees nobody" {
  trial = Trial { pull: Pull { guard_id: 4, span: Span { start: 605, end: 700 } } }
  after = next_posts(one_chair, trial, [:watching(2), coming, :resting(600)], 605, [])
  expect after == [:watching(2), :off_shift, :resting(600)]
}

test "of two who arrive together, one takes the chair" {
  after = next_posts(one_chair, Trial {}, [:watching(2), coming, coming], 605, [])
  expect after == [going, :watching(2), coming]
}
