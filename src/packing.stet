// How many courses a pile can fill with whole stones alone.
//
// Each of its other courses needs a cut. That settles walls that bands can't, such as one where
// every uncut course needs a half block and there are only eight. The stagger is ignored here, so
// the order of a course's stones doesn't matter, and there's far less to search.
import ./budget { Budget }
import ./draft { Kind }
import ./job { Job }

// The kinds of the whole stones that fill a course, from the longest to the shortest.
type Recipe = List<Size>

// Returns the most uncut courses that can be made at once, counting no higher than `wanted`.
pub fn most_uncut_courses(job: Job, kinds: [Kind], wanted: Int, edit budget: Budget) -> Int {
  all_recipes = recipes(job, kinds, edit budget)

  // Each of these counts the stones of each kind that could be left after `made` courses.
  var leftovers = Set.of([kinds.map(kind => kind.free)])
  for made in 0..wanted {
    var next = Set<List<Int>>()
    for left in leftovers {
      for recipe in all_recipes {
        budget.spend(recipe.size + kinds.size)
        var after = use_recipe(left, recipe) else continue

        // Counts beyond what the other courses could use make no difference, and would keep
        // leftovers apart that are as good as each other.
        for kind, edit count in after {
          count = min(count, (wanted - made - 1) * (job.length / kinds[kind].length))
        }

        budget.spend(insert_steps)
        next.add(after)
      }
    }

    if next.is_empty() { return made }
    leftovers = next
  }

  wanted
}

const insert_steps = 20

// Returns the counts that are left, or none if the recipe needs more than there is. Courses can be
// made in any order, so those with the longest stones go first, and longer kinds are then dropped.
fn use_recipe(left: [Int], recipe: Recipe) -> List<Int>? {
  var after = copy try left.slice(0, recipe[0] + 1)
  for kind in recipe {
    if after[kind] == 0 { return none }
    after[kind] -= 1
  }

  after
}

fn recipes(job: Job, kinds: [Kind], edit budget: Budget) -> List<Recipe> {
  var found = List<Recipe>(), chosen = List<Size>(), left = kinds.map(kind => kind.free)
  var stone_length = 0, candidate = kinds.size - 1
  loop {
    budget.spend(1)
    if candidate < 0 {
      dropped = chosen.pop() else return found
      left[dropped] += 1
      stone_length -= kinds[dropped].length
      candidate = dropped - 1
      continue
    }

    joint_count = chosen.size
    length = stone_length + kinds[candidate].length
    if left[candidate] == 0 or length + joint_count * job.thinnest_joint > job.length {
      candidate -= 1
      continue
    }

    chosen.push(candidate)
    left[candidate] -= 1
    stone_length = length
    if length + joint_count * job.thickest_joint >= job.length {
      budget.spend(insert_steps + chosen.size)
      found.push(copy chosen)
    }
  }
}
