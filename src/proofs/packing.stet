// Why no plan has more uncut courses than the packing finds.
part of packing

// A recipe, and several of them, with no limit on their size.
spec data Mix { kinds: List<Size> }
spec data Batch { mixes: List<Mix> }

spec fn total_length(kinds: [Kind], chosen: [Size]) -> Int {
  claim result >= 0

  chosen.sum(kind => kinds.get(kind)?.length else 0)
}

// The stones run from the longest to the shortest, and fill a course with joints in tolerance.
spec fn Mix.fills(self, job: Job, kinds: [Kind]) -> Bool {
  (length, joints) = (total_length(kinds, @kinds), @kinds.size - 1)
  joints >= 0
    and (every j, kind in @kinds {
      kind < kinds.size and every i in 0..j { kind <= @kinds[i] }
    })
    and length + joints * job.thinnest_joint <= job.length <= length + joints * job.thickest_joint
}

spec fn Mix.is_recipe(self, job: Job, kinds: [Kind]) -> Bool {
  @fills(job, kinds) and every at, kind in kinds { @kinds.count_of(at) <= kind.free }
}

// The listing has yet to come to this mix. It goes in falling dictionary order.
spec fn Mix.is_ahead(self, chosen: [Size], candidate: Int) -> Bool {
  any same in 0..=chosen.size {
    same < @kinds.size
      and @kinds[..same] == chosen[..same]
      and if same == chosen.size { @kinds[same] <= candidate } else { @kinds[same] < chosen[same] }
  }
}

spec fn Mix.is_in(self, recipes: [Recipe]) -> Bool {
  any recipe in recipes { recipe == @kinds }
}

// A recipe never runs out of its next stone, or of room for it.
proof fn next_stone_fits(job: Job, kinds: [Kind], mix: Mix, chosen: [Size], candidate: Int) {
  require mix.is_recipe(job, kinds), 0 <= candidate < kinds.size
  require chosen.size < mix.kinds.size,
    mix.kinds[..chosen.size] == chosen,
    mix.kinds[chosen.size] == candidate
  claim chosen.count_of(candidate) < kinds[candidate].free
  claim total_length(kinds, chosen) + kinds[candidate].length + chosen.size * job.thinnest_joint
    <= job.length
  claim mix.kinds.size > chosen.size + 1
    or total_length(kinds, chosen) + kinds[candidate].length + chosen.size * job.thickest_joint
      >= job.length
}

spec fn Batch.takes(self, kind: Int) -> Int {
  claim result >= 0

  @mixes.sum(mix => mix.kinds.count(each => each == kind))
}

// Each of the batch's mixes is a recipe, and there are stones enough for them all.
spec fn Batch.comes_from(self, job: Job, kinds: [Kind], left: [Int]) -> Bool {
  (every mix in @mixes { mix.is_recipe(job, kinds) })
    and every kind in 0..kinds.size { @takes(kind) <= (left.get(kind) else 0) }
}

spec fn can_fill(job: Job, kinds: [Kind], left: [Int], courses: Int) -> Bool {
  any batch: Batch {
    batch.mixes.size == courses and batch.comes_from(job, kinds, left)
  }
}

spec fn has_enough(left: [Int], recipe: [Size]) -> Bool {
  recipe.size > 0
    and recipe[0] < left.size
    and every kind in recipe { kind <= recipe[0] and recipe.count_of(kind) <= left[kind] }
}

// `after` is what the recipe leaves for `later` courses.
spec fn leaves(
  job: Job,
  kinds: [Kind],
  left: [Int],
  recipe: [Size],
  later: Int,
  after: [Int],
) -> Bool {
  recipe.first() == after.size - 1
    and after.size <= left.size
    and after.size <= kinds.size
    and every kind, count in after {
      count == min(left[kind] - recipe.count_of(kind), later * (job.length / kinds[kind].length))
    }
}

// `next` has what each of these recipes leaves of `left`.
spec fn has_outcomes(
  job: Job,
  kinds: [Kind],
  left: [Int],
  recipes: [Recipe],
  later: Int,
  next: Set<List<Int>>,
) -> Bool {
  every recipe in recipes {
    if has_enough(left, recipe) {
      any after in next { leaves(job, kinds, left, recipe, later, after) }
    }
  }
}

proof fn course_holds_few(job: Job, kinds: [Kind], mix: Mix, kind: Int) {
  require mix.fills(job, kinds), 0 <= kind < kinds.size
  claim mix.kinds.count(each => each == kind) <= job.length / kinds[kind].length

  prove every n in 0..=mix.kinds.size {
    mix.kinds[..n].count(each => each == kind) * kinds[kind].length
      <= total_length(kinds, mix.kinds[..n])
  }
}

// Where in the batch the longest stone is.
spec fn Batch.leader(self, count: Int) -> Int {
  require 0 < count <= @mixes.size
  decreases count
  claim 0 <= result < count
  claim every i in 0..count {
    (@mixes[i].kinds.first() else 0) <= (@mixes[result].kinds.first() else 0)
  }

  if count == 1 { return 0 }
  best = @leader(count - 1)
  if (@mixes[count - 1].kinds.first() else 0) > (@mixes[best].kinds.first() else 0) {
    count - 1
  } else {
    best
  }
}

// If the mix with the longest stone goes first, what it leaves is enough for the others.
proof fn rest_can_be_filled(
  job: Job,
  kinds: [Kind],
  left: [Int],
  batch: Batch,
  later: Int,
  after: [Int],
) {
  require batch.comes_from(job, kinds, left), 0 < batch.mixes.size <= later + 1
  require leaves(job, kinds, left, batch.mixes[batch.leader(batch.mixes.size)].kinds, later, after)
  claim can_fill(job, kinds, after, batch.mixes.size - 1)

  first = batch.leader(batch.mixes.size)
  rest = Batch { mixes: batch.mixes.without(first) }
  prove every mix in rest.mixes {
    mix.is_recipe(job, kinds) and every kind in mix.kinds { kind < after.size }
  }

  prove every kind in 0..kinds.size { rest.takes(kind) <= (after.get(kind) else 0) } by {
    if kind < after.size {
      most = job.length / kinds[kind].length
      prove every mix in rest.mixes { mix.kinds.count(each => each == kind) <= most } by {
        course_holds_few(job, kinds, mix, kind)
      }

      sum_bounds(rest.mixes, mix => mix.kinds.count(each => each == kind), 0, most)
    }
  }
}

proof fn one_is_made(
  job: Job,
  kinds: [Kind],
  left: [Int],
  batch: Batch,
  recipes: [Recipe],
  later: Int,
  next: Set<List<Int>>,
) {
  require batch.comes_from(job, kinds, left), 0 < batch.mixes.size <= later + 1
  require every mix: Mix {
    if mix.is_recipe(job, kinds) { mix.is_in(recipes) }
  }

  require has_outcomes(job, kinds, left, recipes, later, next)
  claim any after in next { can_fill(job, kinds, after, batch.mixes.size - 1) }

  mix = batch.mixes[batch.leader(batch.mixes.size)]
  prove mix.is_recipe(job, kinds) and mix.is_in(recipes)
  prove every kind in mix.kinds { 0 < mix.kinds.count_of(kind) <= batch.takes(kind) }
  prove every after in next {
    if leaves(job, kinds, left, mix.kinds, later, after) {
      can_fill(job, kinds, after, batch.mixes.size - 1)
    }
  } by {
    rest_can_be_filled(job, kinds, left, batch, later, after)
  }
}

spec fn kind_of(job: Job, kinds: [Kind], piece: Piece) -> Size {
  at = kinds.find_where(kind => job.lots.get(piece.stone.lot)?.length == kind.length) else 0
  if at < 1 << 48 { at } else { 0 }
}

// Those of the chosen kinds that are below `limit`, from the longest to the shortest.
spec fn longest_first(chosen: [Size], limit: Int) -> [Size] {
  decreases limit
  claim every j, kind in result {
    kind < limit and every i in 0..j { kind <= result[i] }
  }

  claim every kind in 0..limit {
    result.count(each => each == kind) == chosen.count(each => each == kind)
  }

  if limit <= 0 {
    []
  } else {
    chosen.filter(kind => kind == limit - 1) + longest_first(chosen, limit - 1)
  }
}

proof fn order_is_ignored(kinds: [Kind], chosen: [Size], limit: Int) {
  decreases limit
  claim longest_first(chosen, limit).size == chosen.count(kind => kind < limit)
  claim total_length(kinds, longest_first(chosen, limit))
    == total_length(kinds, chosen.filter(kind => kind < limit))

  if limit > 0 {
    order_is_ignored(kinds, chosen, limit - 1)
    prove every n in 0..=chosen.size {
      total_length(kinds, chosen[..n].filter(kind => kind < limit))
        == total_length(kinds, chosen[..n].filter(kind => kind < limit - 1))
          + total_length(kinds, chosen[..n].filter(kind => kind == limit - 1))
    }
  }
}

spec fn mix_of(job: Job, kinds: [Kind], course: [Piece]) -> Mix {
  Mix { kinds: longest_first(course.map(piece => kind_of(job, kinds, piece)), kinds.size) }
}

proof fn kind_is_counted(kinds: [Kind], at: Int) {
  require are_sorted_and_on_hand(kinds), 0 <= at < kinds.size
  claim total_worth(kinds, :of_length(kinds[at].length)) == kinds[at].free
}

proof fn piece_has_kind(job: Job, kinds: [Kind], height: Int, piece: Piece) {
  require are_all_of(job, height, kinds), rules.comes_from_stock(job, height, piece)
  claim kinds.get(kind_of(job, kinds, piece))?.length == job.lots[piece.stone.lot].length

  lot = job.lots[piece.stone.lot]
  prove 0
    < stock.lot_worth(:of_length(lot.length), height, lot)
    <= stock.on_hand(job, :of_length(lot.length), height)
}

proof fn uncut_course_is_mix(job: Job, kinds: [Kind], height: Int, course: [Piece]) {
  require are_all_of(job, height, kinds),
    stock.run_between(job, height, course, 0, job.length),
    rules.cuts_in(job, course) == 0
  claim mix_of(job, kinds, course).fills(job, kinds)
  claim every at, kind in kinds {
    mix_of(job, kinds, course).kinds.count(each => each == at)
      == stock.used(job, :of_length(kind.length), height, course)
  }

  chosen = course.map(piece => kind_of(job, kinds, piece))
  prove every piece in course {
    kinds.get(kind_of(job, kinds, piece))?.length == job.lots[piece.stone.lot].length
  } by {
    piece_has_kind(job, kinds, height, piece)
  }

  prove every i, piece in course { kinds.get(chosen[i])?.length == piece.end - piece.start }
  prove every n in 1..=course.size {
    total_length(kinds, chosen[..n]) + (n - 1) * job.thinnest_joint
      <= course[n - 1].end
      <= total_length(kinds, chosen[..n]) + (n - 1) * job.thickest_joint
  }

  order_is_ignored(kinds, chosen, kinds.size)
  prove chosen.filter(kind => kind < kinds.size) == chosen
  prove total_length(kinds, mix_of(job, kinds, course).kinds) == total_length(kinds, chosen)
  prove every at, kind in kinds {
    chosen.count(each => each == at) == stock.used(job, :of_length(kind.length), height, course)
  } by {
    prove every n in 0..=course.size {
      chosen[..n].count(each => each == at)
        == stock.used(job, :of_length(kind.length), height, course[..n])
    }
  }
}

// The uncut courses of this height, among the lowest `count`.
spec fn batch_of(job: Job, kinds: [Kind], height: Int, plan: Plan, count: Int) -> Batch {
  decreases count

  if count <= 0 { return Batch { mixes: [] } }
  lower = batch_of(job, kinds, height, plan, count - 1)
  course = plan.course(count - 1)
  if not is_counted(job, height, count - 1) or rules.cuts_in(job, course) > 0 { return lower }
  Batch { mixes: lower.mixes + [mix_of(job, kinds, course)] }
}

proof fn batch_is_used(job: Job, kinds: [Kind], height: Int, plan: Plan, count: Int) {
  require are_all_of(job, height, kinds), rules.is_sound(job, plan), 0 <= count <= plan.courses.size
  decreases count

  spec batch = batch_of(job, kinds, height, plan, count)
  claim batch.mixes.size
    == uncut_courses(job, plan, height, 0, count)
    <= job.heights[..count].count(each => each == height)
  claim every mix in batch.mixes { mix.fills(job, kinds) }
  claim every at, kind in kinds {
    batch.takes(at) <= plan.courses[..count].sum(
      course => stock.used(job, :of_length(kind.length), height, course)
    )
  }

  if count > 0 {
    batch_is_used(job, kinds, height, plan, count - 1)
    if is_counted(job, height, count - 1) and rules.cuts_in(job, plan.course(count - 1)) == 0 {
      uncut_course_is_mix(job, kinds, height, plan.course(count - 1))
    }
  }
}

// A plan's uncut courses are a batch that its pile can fill.
proof fn plans_are_batches(job: Job, kinds: [Kind], height: Int) {
  require are_all_of(job, height, kinds)
  claim every plan: Plan {
    if rules.is_sound(job, plan) {
      uncut_courses(job, plan, height, 0, job.heights.size)
          <= job.heights.count(each => each == height)
        and can_fill(
          job,
          kinds,
          kinds.map(kind => kind.free),
          uncut_courses(job, plan, height, 0, job.heights.size),
        )
    }
  } by {
    batch_is_used(job, kinds, height, plan, plan.courses.size)
    batch = batch_of(job, kinds, height, plan, plan.courses.size)
    prove every at, kind in kinds { batch.takes(at) <= kind.free } by {
      stock.stock_suffices(job, plan, :of_length(kind.length), height)
      kind_is_counted(kinds, at)
    }

    prove every mix in batch.mixes {
      every at in 0..kinds.size { mix.kinds.count_of(at) <= batch.takes(at) }
    }
  }
}
