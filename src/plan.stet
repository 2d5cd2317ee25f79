// Where each stone goes.
import ./job { Job, Width }
import ./rules

// One stone on hand: the position of its lot in the job, and its position in that lot.
pub data Stone { lot: Size, unit: Size }

// A stone in the wall. Its edges are measured from the wall's left end.
pub data Piece { stone: Stone, start: Width, end: Width }

// The courses run from the bottom up, and their pieces from left to right.
pub data Plan { courses: List<List<Piece>> }

pub spec fn Plan.course(self, at: Int) -> [Piece] { @courses.get(at) else [] }

pub fn Piece.length(self) -> Int { @end - @start }

pub fn Piece.is_cut(self, job: Job) -> Bool { @length() != job.lots[@stone.lot].length }

// Each stone gives one piece, so a shortened stone takes exactly one cut.
pub fn Plan.cut_count(self, job: Job) -> Int {
  claim result == rules.total_cuts(job, @courses)

  @courses.sum(course => course.count(piece => piece.is_cut(job)))
}
