import ./draft { Draft }
import ./model
import ./planted

test "some courses can all be uncut just when the model needs no cut for them" (seed: u64) {
  job = Job { ..model.tiny_job(seed), heights: [1], stagger: 0 }
  var budget = Budget.new(1_000_000)
  most = most_uncut_courses(job, Draft.new(job).piles[0].kinds, 4, edit budget)
  for count in 1..=4 {
    wall = Job { ..job, heights: List.filled(count, 1) }
    expect (count <= most) == (model.fewest_cuts(wall) == 0)
  }
}

test "a pile can fill as many courses uncut as it does in a planted wall" (seed: u64) {
  wall = planted.wall(seed)
  (empty, cuts) = (Draft.new(wall.job), wall.cuts())
  for at, pile in empty.piles {
    uncut = empty.all_courses().count(course => empty.pile_of[course] == at and cuts[course] == 0)
    var budget = Budget.new(300_000)
    most = most_uncut_courses(wall.job, pile.kinds, uncut, edit budget) catch _ { continue }
    expect most == uncut
  }
}
