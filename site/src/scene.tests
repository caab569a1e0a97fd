import ./helpers { small_plan }
import ./sample { sample_plan }

test "a tower stands behind the middle of its water" {
  scene = Scene(sample_plan())
  expect [22, 21, 20].map(id => scene.chair(id).x.round()) == [100.0, 250.0, 400.0]
}

test "towers that see the same water stand apart, and inside the picture" {
  var beach = sample_plan()
  for edit tower in beach.towers { tower.sees = [19] }
  scene = Scene(beach)
  expect beach.towers.map(tower => scene.chair(tower.id).x)
    == [472.0, 568.0, 664.0, 760.0, 856.0, 952.0]
}

test "a walker is as far along the path as they are through the walk, delay and all" {
  beach = small_plan()
  scene = Scene(beach)
  walker = Post.walking(Walk { from: :tower(21), to: :tower(22), arrives: 640, delay: 5 })
  xs = [632.0, 636.0, 641.0].map(
    time => scene.spot(beach, [walker], 0, time).map(at => at.x.round())
  )
  expect xs == [some(333.0), some(500.0), some(667.0)]
}

test "however many guards are resting, they're all in the picture" {
  beach = small_plan()
  posts = List.filled(30, Post.resting(600))
  spot = Scene(beach).spot(beach, posts, each(28, 29), 600.0) else panic("they're on shift")
  expect 0.0 < spot.x < 1000.0
}
