import ./job_file
import ./model
import ./planted

fn obstacle_in(text: Str, openings: [Opening] = []) -> Obstacle? {
  job = Job { ..job_file.parse("joint 8 12\nkerf 4\n{text}"), openings }
  find_obvious(job, Draft.new(job))
}

test "the stones have to cover their courses with the thickest joints" {
  expect obstacle_in("length 812\ncourses 9 9\nstagger 0\nstone 400 9 4") is none
  expect obstacle_in("length 813\ncourses 9 9\nstagger 0\nstone 400 9 4") == :too_little_stone(9, 2)
  expect obstacle_in("length 400\ncourses 7\nstagger 0\nstone 400 9") == :too_little_stone(7, 400)
}

test "a course with no stone at all isn't charged for a joint" {
  wall = "length 3000\ncourses 215 215 215\nstagger 0\n"
  expect obstacle_in("{wall}stone 440 251 30") == :too_little_stone(215, 9000)
  expect obstacle_in("{wall}stone 440 215") == :too_little_stone(215, 8560)
  expect obstacle_in("{wall}stone 9005 215") == :too_few_stones(215, 3, 1)
}

test "each course takes a whole number of stones, since offcuts aren't reused" {
  wall = "length 5000\ncourses 9 9 9 9 9 9 9 9 9 9\nstagger 0\n"
  expect obstacle_in("{wall}stone 440 9 120") is none
  expect obstacle_in("{wall}stone 440 9 119") == :too_few_stones(9, 120, 119)
}

test "a long wall needs stones that can bridge a joint" {
  wall = "length 5000\ncourses 9 7\nstone 400 7 99\nstone 600 9 99\n"
  expect obstacle_in("{wall}stagger 196") is none
  expect obstacle_in("{wall}stagger 197") == :cannot_bridge(
    Lack { course: 1, needed: 402, longest: 400 },
    Lack { course: 0, needed: 4592, longest: 600 },
  )
}

const door = Opening { from: 500, to: 1400, first: 0, last: 1 }

test "the stones only have to cover what the openings leave, with no joint at a jamb" {
  wall = "length 1900\ncourses 9 9\nstagger 0\n"
  expect obstacle_in("{wall}stone 244 9 8", [door]) is none
  expect obstacle_in("{wall}stone 243 9 8", [door]) == :too_little_stone(9, 8)
  expect obstacle_in("{wall}stone 500 9 3", [door]) == :too_little_stone(9, 500)
}

test "each side of an opening takes a whole number of stones" {
  wall = "length 1900\ncourses 9 9\nstagger 0\n"
  expect obstacle_in("{wall}stone 440 9 8", [door]) is none
  expect obstacle_in("{wall}stone 440 9 7", [door]) == :too_few_stones(9, 8, 7)
}

test "piers of one stone needn't bridge a joint" {
  wall = "length 1900\ncourses 9 9\nstagger 300\nstone 500 9 99"
  expect obstacle_in(wall) is some(:cannot_bridge(_, _))
  expect obstacle_in(wall, [door]) is none
}

test "the first opening that lacks a lintel is named, ahead of any other reason" {
  wall = "length 4000\ncourses 9 9 7\nstagger 0\nstone 5000 9\n"
  narrow = Opening { ..door, bearing: 100 }
  wide = Opening { ..door, from: 2000, to: 3000, bearing: 150 }
  expect obstacle_in(wall, [wide, narrow]) == :no_lintel(wide, 7, 1300)
  expect obstacle_in("{wall}stone 1099 7", [narrow, wide]) == :no_lintel(narrow, 7, 1100)
  expect obstacle_in("{wall}stone 1100 7", [narrow, wide]) == :no_lintel(wide, 7, 1300)
  expect obstacle_in("{wall}stone 1300 7", [narrow, wide])
    == :too_few_lintels(ProvenShortage { height: 7, length: 1100, needed: 2, on_hand: 1 })
  expect obstacle_in("{wall}stone 1300 7 2", [narrow, wide]) == :too_little_stone(7, 1388)
}

// Returns the length of lintel that's named for an opening, if it comes first and there's no stone.
fn named_length(job: Job, opening: Opening) -> Int {
  openings = [opening] + job.openings.filter(each => each != opening)
  bare = Job { ..job, lots: [], openings }
  some(:no_lintel(named, _, length)) =
    find_obvious(bare, Draft.new(bare)) else panic("a missing lintel comes first")
  expect named == opening
  length
}

test "the lintel that's named can be laid, and no shorter one can" (seed: u64) {
  tiny = model.tiny_job(seed, has_openings: true)
  for job in [tiny, planted.loose_wall(seed, has_openings: true).job] {
    for opening in job.openings.filter(each => each.bearing is not none) {
      expect named_length(job, opening) == model.shortest_lintel(job, opening).length()
    }
  }
}

test "no planted wall has a lintel that's shorter than the named length" (seed: u64) {
  wall = planted.wall(seed, has_openings: true)
  for opening in wall.job.openings.filter(each => each.bearing is not none) {
    lintel = wall.plan.courses[opening.last + 1].first_where(piece => piece.end > opening.from)
      else panic("a course reaches the wall's end")
    expect lintel.length() >= named_length(wall.job, opening)
  }
}

type Stagger = Int where 0 <= it <= 4

test "a wall with an obstacle has no plan" (seed: u64, stagger: Stagger) {
  job = Job { ..model.tiny_job(seed, has_openings: each(false, true)), stagger }
  expect find_obvious(job, Draft.new(job)) is none or model.fewest_cuts(job) is none
}
