// Runs the real main on a simulated machine.
import sim
import tasks
import server/scenarios { CommandResult, run_command }

fn with_upload(scene: fn()) {
  scenarios.run(main, autostart: false, files: [("up/a/b", "1"), ("up/c", "2")], scene)
}

fn gate(arguments: Str) -> CommandResult { run_command(arguments) }

test "the verdict is printed, and is the exit code" with scenarios {
  with_upload(() => {
    expect gate("up") == CommandResult { stdout: "accept\n" }
    expect gate("up --max-depth 1") == CommandResult {
      exit_code: 3,
      stdout: "review\n  review: depth budget exhausted: \"a\" (the limit is 1)\n",
    }

    expect gate("up --max-entries 2") == CommandResult {
      exit_code: 3,
      stdout: "review\n  review: entry budget exhausted: \"a\" (the limit is 2)\n",
    }
  })
}

test "a missing upload or a bad option gets no verdict" with scenarios {
  with_upload(() => {
    expect gate("x")
      == CommandResult { exit_code: 2, stderr: "addon-gate: \"x\": no such file or folder\n" }
    for arguments in ["", "up --max-depth -1", "up --max-time soon", "up --max-holes -1"] {
      expect gate(arguments) is CommandResult { exit_code: 2, stdout: "", .. }
    }
  })
}

const most_operations = 80

test "time can run out at any call to the disk" with scenarios {
  with_upload(() => {
    operation = each(1..=most_operations)
    (outcome, delay) = sim.pause_at_file_operation(
      operation,
      1m,
      () => gate("up --max-time 5s"),
      _ => tasks.sleep(5s),
    )

    if operation == most_operations { expect delay is none }  // So no call was left out.
    expect outcome.stdout
      == if delay is none {
        "accept\n"
      } else {
        "review\n  review: time budget exhausted: \".\" (the limit is 5s)\n"
      }
  })
}
