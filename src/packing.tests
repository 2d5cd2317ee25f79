import ./draft { Draft }
import ./model

test "some courses can all be uncut just when the model needs no cut for them" (seed: u64) {
  job = Job { ..model.tiny_job(seed), heights: [1], stagger: 0 }
  var budget = Budget.new(1_000_000)
  most = most_uncut_courses(job, Draft.new(job).piles[0].kinds, 4, edit budget)
  for count in 1..=4 {
    wall = Job { ..job, heights: List.filled(count, 1) }
    expect (count <= most) == (model.fewest_cuts(wall) == 0)
  }
}
