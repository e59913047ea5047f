// Holds an inspection to its time budget. That takes three limits, each for what the one before it
// can't stop.
//
// 1. The inspection checks its `Deadline` between any two costly steps. Once that has passed, it
//    judges what it has seen, and reports that time ran out.
// 2. The limit on waits ends a call that's waiting, such as opening a file that another program has
//    leased, which could take a minute. It's as long as the deadline but starts a moment sooner,
//    and the watches can't be asked after it. So the inspection counts it as time running out too.
// 3. The watchdog ends a run that's stuck in a call that can't be cut short. It acts from another
//    thread, a moment after the budget, and reports nothing but that time ran out.
import cores
import io
import tasks
import ./inspection { Inspection, Policy }
import ./report { Layout }
import ./verdicts { Verdict }

// An inspection that does notice its deadline needs a moment to judge what it has seen.
const grace = 1s

// Runs `inspection.inspect` under the other two limits. If it gets stuck, this prints a report in
// that `layout`, and ends the program.
pub fn inspect(path: Path, policy: Policy, layout: Layout) -> Inspection {
  (_, outcome) = tasks.race(
    () => run_watchdog(policy.budgets.time, layout),
    () => inspect_with_limited_waits(path, policy),
  )
  match take outcome {
    :inspected(found) => found
    :failed(error) => fail error
  }
}

// A side of a race can't fail.
type Outcome = inspected(Inspection) | failed(io.Error)

fn inspect_with_limited_waits(path: Path, policy: Policy) -> Outcome {
  // A race starts this side first, and the watchdog has to start before any call can get stuck.
  _ = tasks.sleep(0s)

  tasks.limit_waits(policy.budgets.time, () => {
    Outcome.inspected(inspection.inspect(path, policy))
  }) catch e {
    :failed(e)
  }
}

// Waits on another thread until it's canceled, or else ends the program with a review.
fn run_watchdog(budget: Duration, layout: Layout) {
  cores.each(2, core => {
    if core == 1 and tasks.sleep(budget + grace) is :woke {
      for line in report.render_abandoned(budget, layout).lines() { Console.print(line) }
      tasks.quit(Verdict.review.exit_code)
    }
  })
}
