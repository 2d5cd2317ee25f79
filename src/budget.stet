// How much work a search may still do. It's counted in steps and not in seconds, so that a job gets
// the same plan on every run and every machine.

pub type OutOfSteps {}

pub type Budget { pub readonly left: Int }

pub fn Budget.new(steps: Int) -> Budget { Budget { left: steps } }

pub fn Budget.is_spent(self) -> Bool { @left <= 0 }

// Records work that has been done, and fails if it was more than was left.
pub fn Budget.spend(edit self, steps: Int) {
  @left -= steps
  if @left < 0 { fail OutOfSteps {} }
}

// Gives `work` at most `steps` of this budget, and charges for what it used.
pub fn Budget.lend<T>(edit self, steps: Int, work: fn(edit Budget) -> T) -> T {
  granted = min(steps, @left)
  var share = Budget.new(granted)
  outcome = work(edit share)
  @left -= max(granted - share.left, 1)  // Even trivial work costs a step, so retries end.
  outcome
}

// Like `lend`, for work that may run out of steps. Returns none if it does.
pub fn Budget.attempt<T>(edit self, steps: Int, work: fn(edit Budget) -> T fails OutOfSteps) -> T? {
  if steps <= 0 or @is_spent() { return none }
  @lend(steps, (edit share) => some(work(edit share)) catch _ { none })
}

test "an attempt is cut off at its share, and the whole is charged for it" {
  var budget = Budget.new(100)
  spend_30 = budget.attempt(50, (edit share) => {
    share.spend(30)
    "done"
  })

  expect spend_30 == "done" and budget.left == 70
  expect budget.attempt(20, (edit share) => {
    share.spend(30)
    "done"
  }) is none

  expect budget.attempt(99, (edit share) => {
    share.spend(50)
    "done"
  }) is none

  expect budget.is_spent()
}
