// What the job's openings leave of one course, for its stones and for its joints.
//
// The planner knows a course only by its outline, so courses with the same outline are alike to it.
import ./job { Job, Length, max_number }
import ./ruler { Span }

pub data Outline {
  height: Length,
  stretches: List<Span>,  // The parts between the wall's ends and the jambs, from left to right.
  rooms: List<Span>,      // A joint that's wholly inside one is clear of every corner and lintel.
  lintels: List<Span>,    // What each stone lintel has to cover, to get from one room to the next.
}

pub fn Outline.new(job: Job, c: Size) -> Outline {
  (stretches, rooms) = (stretches_of(job, c), rooms_between(bans_in(job, c)))
  Outline {
    height: job.heights[c],
    stretches,
    rooms,
    lintels: lintels_in(job, c, stretches, rooms),
  }
}

// Whether the course has no opening.
pub fn Outline.is_unbroken(self) -> Bool { @stretches.size == 1 }

// What the course's stones have to cover (see `Job.cover`).
pub fn Outline.cover(self, job: Job) -> Int {
  @stretches.sum(stretch => stretch.high - stretch.low + job.thickest_joint)
}

// Returns where the stretch after this one starts. After the last, that's the wall's cover.
pub fn Outline.start_after(self, job: Job, stretch: Size) -> Int {
  @stretches.get(stretch + 1)?.low else job.cover(job.length)
}

// Which stretch a piece is in, if it starts here.
pub spec fn stretch_at(stretches: [Span], start: Int) -> Int {
  stretches.find_where(stretch => start < stretch.high) else stretches.size
}

pub fn stretches_of(job: Job, c: Size) -> List<Span> {
  var stretches = List<Span>(), low = 0
  for opening in job.openings.filter(each => each.crosses(c)).sorted_by(each => each.from) {
    if opening.from <= low or opening.to >= job.length { panic("a job's openings leave piers") }
    stretches.push(Span { low, high: opening.from })
    low = opening.to
  }

  stretches.push(Span { low, high: job.length })
  stretches
}

// Returns the spans that corners and lintels keep this course's joints out of. A joint may touch
// one's end.
pub fn bans_in(job: Job, c: Size) -> List<Span> {
  var bans = List<Span>()
  for opening in job.openings {
    if opening.lintel_in(c) is some(lintel) { bans.push(lintel) }
    if job.stagger > 0 and opening.borders(c) {
      bans.push(Span { low: opening.from - job.stagger, high: opening.from + job.stagger })
      bans.push(Span { low: opening.to - job.stagger, high: opening.to + job.stagger })
    }
  }

  bans
}

// Returns what the bans leave, from left to right. The last room runs past the wall.
pub fn rooms_between(bans: [Span]) -> List<Span> {
  var rooms = List<Span>(), low = 0
  for ban in bans.sorted_by(each => each.low) {
    if low <= ban.low { rooms.push(Span { low, high: ban.low }) }
    low = max(low, ban.high)
  }

  rooms.push(Span { low, high: max_number })
  rooms
}

// Openings with no room for a joint between them share a lintel.
fn lintels_in(job: Job, c: Size, stretches: [Span], rooms: [Span]) -> List<Span> {
  usable = rooms.filter(room => room.high - room.low >= job.thinnest_joint)
  var lintels = List<Span>()
  for least in job.openings.filter_map(opening => opening.lintel_in(c)) {
    next = usable.partition_point(room => room.high <= least.low)
    between = Span {
      low: usable.get(next - 1)?.high else 0,
      high: usable.get(next)?.low else job.length,
    }

    lintels.push(between.within(stretch_around(stretches, least)))
  }

  lintels.sort_by(lintel => lintel.low)
  lintels.dedup()
  lintels
}

pub fn stretch_around(stretches: [Span], lintel: Span) -> Span {
  stretches[stretches.partition_point(stretch => stretch.high < lintel.high)]
}
