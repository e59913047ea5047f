// Ends a run that's stuck in one call to the disk, and so can't check its own deadline.
import cores
import tasks
import ./report
import ./verdicts { Verdict }

// An inspection that does notice its deadline needs a moment to judge what it has seen.
const grace = 1s

// Waits on another thread until it's canceled, or else ends the program with a review.
pub fn wait_out(budget: Duration, wants_fingerprint: Bool) {
  cores.each(2, core => {
    if core == 1 and tasks.sleep(budget + grace) is :woke {
      for line in report.render_abandoned(budget, wants_fingerprint).lines() { Console.print(line) }
      tasks.quit(Verdict.review.exit_code)
    }
  })
}
