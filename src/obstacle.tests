import ./job_file
import ./model

fn obstacle_in(text: Str) -> Obstacle? {
  job = job_file.parse("joint 8 12\nkerf 4\n{text}")
  find_obvious(job, Draft.new(job))
}

test "the stones have to cover their courses with the thickest joints" {
  expect obstacle_in("length 812\ncourses 9 9\nstagger 0\nstone 400 9 4") is none
  expect obstacle_in("length 813\ncourses 9 9\nstagger 0\nstone 400 9 4") == :too_little_stone(9, 2)
  expect obstacle_in("length 400\ncourses 7\nstagger 0\nstone 400 9") == :too_little_stone(7, 400)
}

test "a course with no stone at all isn't charged for a joint" {
  wall = "length 3000\ncourses 215 215 215\nstagger 0\n"
  expect obstacle_in("{wall}stone 440 251 30") == :too_little_stone(215, 9000)
  expect obstacle_in("{wall}stone 440 215") == :too_little_stone(215, 8560)
  expect obstacle_in("{wall}stone 9005 215") == :too_few_stones(215, 3, 1)
}

test "each course takes a whole number of stones, since offcuts aren't reused" {
  wall = "length 5000\ncourses 9 9 9 9 9 9 9 9 9 9\nstagger 0\n"
  expect obstacle_in("{wall}stone 440 9 120") is none
  expect obstacle_in("{wall}stone 440 9 119") == :too_few_stones(9, 120, 119)
}

test "a long wall needs stones that can bridge a joint" {
  wall = "length 5000\ncourses 9 7\nstone 400 7 99\nstone 600 9 99\n"
  expect obstacle_in("{wall}stagger 196") is none
  expect obstacle_in("{wall}stagger 197") == :cannot_bridge(
    Lack { course: 1, needed: 402, longest: 400 },
    Lack { course: 0, needed: 4592, longest: 600 },
  )
}

type Stagger = Int where 0 <= it <= 4

test "a wall with an obstacle has no plan" (seed: u64, stagger: Stagger) {
  job = Job { ..model.tiny_job(seed), stagger }
  expect find_obvious(job, Draft.new(job)) is none or model.fewest_cuts(job) is none
}
