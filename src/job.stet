// What the mason asks for: a wall, the tolerances, and the stones on hand.
import ./span { Span }

// The largest number that a job may hold. In millimeters it's 1,000 km, and it keeps the sums and
// products of a job's numbers from overflowing.
pub const max_number = 1_000_000_000

pub type Length = Int where 1 <= it <= max_number
pub type Width = Int where 0 <= it <= max_number
pub type Count = Int where 1 <= it <= max_number

// Neighbors may be equal.
pub spec fn are_shortest_first(lengths: [Int]) -> Bool {
  every j in 0..lengths.size {
    every i in 0..j { lengths[i] <= lengths[j] }
  }
}

// Stones of one size, from one line of the job.
pub data Lot { length: Length, height: Length, count: Count }

// A door or a window. Its jambs are at `from` and `to`, and its courses are counted from 0.
pub data Opening {
  from: Length,
  to: Length,
  first: Size,
  last: Size,
  bearing: Length? = none,  // This is none if steel carries the course above.
} where from < to and first <= last

pub fn Opening.crosses(self, course: Int) -> Bool { @first <= course <= @last }

// Whether this is the course just under the opening, or the one just over it.
pub fn Opening.borders(self, course: Int) -> Bool { course == @first - 1 or course == @last + 1 }

// Returns the opening and its two bearings, if a stone lintel carries it in this course. The lintel
// itself may have to be longer (see `outline.Lintel`).
pub fn Opening.bearing_span_in(self, course: Int) -> Span? {
  bearing = try @bearing
  if course == @last + 1 { Span { low: @from - bearing, high: @to + bearing } } else { none }
}

pub data Job {
  length: Length,
  heights: List<Length>,  // There's one for each course, from the bottom up.
  thinnest_joint: Width,
  thickest_joint: Width,
  stagger: Width,            // The least clear distance between joints in neighboring courses.
  kerf: Width,               // The width that a saw cut wastes.
  shortest: Length? = none,  // This is none if the job has no `shortest` line.
  lots: List<Lot>,
  openings: List<Opening> = [],  // No two of these touch.
} where thinnest_joint <= thickest_joint

// The two jobs have the same lines, perhaps in another order.
pub spec fn Job.is_reordering_of(self, other: Job) -> Bool {
  is_permutation(@lots, other.lots)
    and is_permutation(@openings, other.openings)
    and self == Job { ..other, lots: @lots, openings: @openings }
}

// The shortest piece that may be cut from a stone.
pub fn Job.shortest_cut(self) -> Length { @shortest else 1 }

// Returns the longest piece that one cut can leave of a stone. If that's below `shortest_cut`, the
// stone can only be laid whole.
pub fn Job.longest_cut(self, stone_length: Length) -> Int { stone_length - max(@kerf, 1) }

pub fn Job.joint_widths(self) -> Span { Span { low: @thinnest_joint, high: @thickest_joint } }

// The shortest stone that can cross a joint and keep its own two joints clear of it.
pub fn Job.bridge_length(self) -> Int { @stagger + @thinnest_joint + @stagger }

// Whether the gap between these two edges in a course is an opening, and so isn't a joint.
pub fn Job.has_opening(self, course: Int, left: Int, right: Int) -> Bool {
  @openings.any(opening => opening.crosses(course) and opening.from == left and opening.to == right)
}

// The most wall that a stone can account for, which is itself and the thickest joint. A stretch of
// a course needs the cover of its length in all, because its last stone has no joint.
pub fn Job.cover(self, length: Length) -> Int { length + @thickest_joint }
