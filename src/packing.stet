// How many courses a pile can fill with whole stones alone.
//
// Each of its other courses needs a cut. That settles walls that bands can't, such as one where
// every uncut course needs a half block and there are only eight. The stagger is ignored here, so
// the order of a course's stones doesn't matter, and there's far less to search. Courses that have
// an opening are left out.
import ./budget { Budget }
import ./draft { Kind, are_sorted_and_on_hand, total_worth }
import ./job { Job }
import ./plan { Piece, Plan }
import ./proofs/stock { Measure }
import ./rules

part proofs/packing

// The kinds of the whole stones that fill a course, from the longest to the shortest.
type Recipe = List<Size>

// How many of the courses of this height, from `first` to before `end`, have no cut and no opening.
pub spec fn uncut_courses(job: Job, plan: Plan, height: Int, first: Int, end: Int) -> Int {
  range_list(first, end)
    .count(c => is_counted(job, height, c) and rules.cuts_in(job, plan.course(c)) == 0)
}

pub spec fn is_counted(job: Job, height: Int, c: Int) -> Bool {
  job.heights.get(c) == height and rules.is_unbroken(job, c)
}

// No sound plan has more uncut courses of this height.
pub spec fn limits_uncut(job: Job, height: Int, most: Int) -> Bool {
  every plan: Plan {
    if rules.is_sound(job, plan) {
      uncut_courses(job, plan, height, 0, job.heights.size) <= most
    }
  }
}

// These are all the job's stones of this height.
pub spec fn are_all_of(job: Job, height: Int, kinds: [Kind]) -> Bool {
  kinds.size <= 1 << 48 and are_sorted_and_on_hand(kinds) and every measure: Measure {
    total_worth(kinds, measure) == stock.on_hand(job, measure, height)
  }
}

// Returns the most uncut courses that can be made at once, counting no higher than `wanted`.
pub fn most_uncut_courses(job: Job, kinds: [Kind], wanted: Int, edit budget: Budget) -> Int {
  claim every height: Int {
    if succeeds
        and are_all_of(job, height, kinds)
        and job.heights.count(each => each == height) <= wanted {
      limits_uncut(job, height, result)
    }
  } by {
    plans_are_batches(job, kinds, height)
  }

  claim every courses in 0..=wanted {
    if succeeds and can_fill(job, kinds, kinds.map(kind => kind.free), courses) {
      courses <= result
    }
  }

  all_recipes = recipes(job, kinds, edit budget)

  // Each of these counts the stones of each kind that could be left after `made` courses.
  var leftovers = Set.of([kinds.map(kind => kind.free)])
  for made in 0..wanted {
    invariant every courses in made..=wanted {
      if can_fill(job, kinds, kinds.map(kind => kind.free), courses) {
        any left in leftovers { can_fill(job, kinds, left, courses - made) }
      }
    }

    later = wanted - made - 1
    var next = Set<List<Int>>()
    for left in leftovers {
      invariant every done in leftovers {
        _rest.has(done) or has_outcomes(job, kinds, done, all_recipes, later, next)
      }

      add_outcomes(job, kinds, left, all_recipes, later, edit next, edit budget)
    }

    prove every left in leftovers {
      every batch: Batch {
        if batch.comes_from(job, kinds, left) and 0 < batch.mixes.size <= later + 1 {
          any after in next { can_fill(job, kinds, after, batch.mixes.size - 1) }
        }
      }
    } by {
      one_is_made(job, kinds, left, batch, all_recipes, later, next)
    }

    if next.is_empty() { return made }
    leftovers = next
  }

  wanted
}

// Adds what each recipe leaves of these stones for the `later` courses.
fn add_outcomes(
  job: Job,
  kinds: [Kind],
  left: [Int],
  all_recipes: [Recipe],
  later: Int,
  edit next: Set<List<Int>>,
  edit budget: Budget,
) {
  claim if succeeds { has_outcomes(job, kinds, left, all_recipes, later, next) }
  claim every after in old next { next.has(after) }

  for recipe in all_recipes {
    budget.spend(recipe.size + kinds.size)
    var after = use_recipe(left, recipe) else continue

    // Counts beyond what the other courses could use make no difference, and would keep leftovers
    // apart that are as good as each other.
    for kind, edit count in after {
      count = min(count, later * (job.length / kinds[kind].length))
    }

    prove if has_enough(left, recipe) { leaves(job, kinds, left, recipe, later, after) }
    budget.spend(insert_steps)
    next.add(after)
  }
}

const insert_steps = 20

// Returns the counts that are left, or none if the recipe needs more than there is. Courses can be
// made in any order, so those with the longest stones go first, and longer kinds are then dropped.
fn use_recipe(left: [Int], recipe: Recipe) -> List<Int>? {
  claim if has_enough(left, recipe) { result is not none }
  claim if result is some(after) {
    after.size == recipe[0] + 1 <= left.size
      and every kind, count in after { count == left[kind] - recipe.count_of(kind) }
  }

  var after = copy try left.slice(0, recipe[0] + 1)
  for at, kind in recipe {
    invariant every each, count in after { count == left[each] - recipe[..at].count_of(each) }

    if after[kind] == 0 { return none }
    after[kind] -= 1
  }

  after
}

fn recipes(job: Job, kinds: [Kind], edit budget: Budget) -> List<Recipe> {
  claim every mix: Mix {
    if succeeds and mix.is_recipe(job, kinds) { mix.is_in(result) }
  }

  var found = List<Recipe>(), chosen = List<Size>(), left = kinds.map(kind => kind.free)
  var stone_length = 0, candidate = kinds.size - 1
  loop {
    invariant left.size == kinds.size
      and every at, count in left { count == kinds[at].free - chosen.count_of(at) }
    invariant stone_length == total_length(kinds, chosen)
    invariant every mix: Mix {
      if mix.is_recipe(job, kinds) { mix.is_in(found) or mix.is_ahead(chosen, candidate) }
    }

    budget.spend(1)
    if candidate < 0 {
      dropped = chosen.pop() else return found
      left[dropped] += 1
      stone_length -= kinds[dropped].length
      candidate = dropped - 1
      continue
    }

    joint_count = chosen.size
    length = stone_length + kinds[candidate].length
    prove every mix: Mix {
      if mix.is_recipe(job, kinds)
          and mix.kinds.get(joint_count) == candidate
          and mix.kinds[..joint_count] == chosen {
        left[candidate] > 0
          and length + joint_count * job.thinnest_joint <= job.length
          and (mix.kinds.size > joint_count + 1
            or length + joint_count * job.thickest_joint >= job.length)
      }
    } by {
      next_stone_fits(job, kinds, mix, chosen, candidate)
    }

    if left[candidate] == 0 or length + joint_count * job.thinnest_joint > job.length {
      candidate -= 1
      continue
    }

    chosen.push(candidate)
    left[candidate] -= 1
    stone_length = length
    if length + joint_count * job.thickest_joint >= job.length {
      budget.spend(insert_steps + chosen.size)
      found.push(copy chosen)
    }
  }
}
