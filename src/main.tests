// Runs the real main on a simulated machine.
import file_details
import io
import sim
import system
import tasks
import server/scenarios { CommandResult, main_host, run_command, start_command }

fn gate(arguments: Str) -> CommandResult { run_command("{arguments} --install-at /opt/chat") }

type DiskEdit =
  | folder(Text)
  | file(Path)  // an empty one
  | mode(Path, Int)
  | link(Path, target: Path)
  | move_away(Text)  // a name in the working folder
  | tamper(Tampering)

// Edits the simulated machine's disk. The edits are data, since a closure's calls wouldn't go to
// the disk that's provided here.
fn edit_disk(edits: [DiskEdit]) {
  main_host().edit_disk(disk => with Fs, Disk, FileInfo, FileControl = edit disk {
    for change in edits {
      match change {
        :folder(path) => Fs.folders[path] = true
        :file(path) => file_details.append(path, "", 0o644)
        :mode(path, mode) => file_details.chmod(path, mode)
        :link(path, target) => file_details.make_symlink(target, path)
        :move_away(name) => {
          here = io.Folder.open_to_edit(".")
          expect FileControl.rename_new_in(here.handle, name, here.handle, "moved") is :done
        }
        :tamper(how) => tamper(how)
      }
    }
  })
}

// ---- The uploads ----

const small_fingerprint = "efed192f7fef90985f69a63fd31063fb75f37946ae16e2ef1a3b7954aa95a72b"

// The upload has that fingerprint.
fn with_upload(scene: fn()) {
  scenarios.run(main, autostart: false, files: [("up/a/b", "1"), ("up/c", "2")], scene)
}

const sample_fingerprint = "48519de0c844db7ea845ef698189c5373e8ccec519202afb722ae6492039c939"

// With "a\n" as `text`, the upload has that fingerprint, and 8 bytes.
fn with_sample(top: Str, text: Str, scene: fn()) {
  scenarios.run(main, autostart: false, () => {
    for (name, contents) in [("lib/a.txt", text), ("lib.txt", "hello\n"), ("Z", "")] {
      scenarios.write_file("{top}/{name}", contents)
    }

    scene()
  })
}

const hi_fingerprint = "fc50aa2c64a86536ad2bf1201bac3ba7b38a776f6b3a5fc6a8ce49b8d3fcbe7b"

// With "hi\n" as `text`, the upload has that fingerprint.
fn with_script(text: Str, scene: fn()) {
  scenarios.run(main, autostart: false, files: [("up/run", text.bytes)], scene)
}

const reviewed_fingerprint = "3bbc54ea7fd47a04e08d4a45e8bcd8364781b92bf0399f62a06986c35ea563ba"

// The upload has two reasons to review and, with "hi\n" as `text`, that fingerprint.
fn with_reviewed(text: Str, scene: fn()) {
  with_script(text, () => {
    edit_disk([:folder("up/cache"), :mode("up/cache", 0o777), :link("up/log", "cache/today")])
    scene()
  })
}

// ---- Verdicts and budgets ----

test "the verdict is printed, and is the exit code" with scenarios {
  with_upload(() => {
    expect gate("up") == CommandResult { stdout: "accept\n" }
    expect gate("up --max-depth 1") == CommandResult {
      exit_code: 3,
      stdout: "review\n  review: depth budget exhausted: \"a\" (the limit is 1)\n",
    }

    expect gate("up --max-entries 2") == CommandResult {
      exit_code: 3,
      stdout: "review\n  review: entry budget exhausted: \"a\" (the limit is 2)\n",
    }
  })
}

test "an upload may use all of a budget, and needing more is a review" with scenarios {
  files = [("up/run.sh", "echo hi\n".bytes), ("up/lib/deep/a.txt", "a\n".bytes)]
  scenarios.run(main, autostart: false, files: files, () => {
    for options in ["", " --max-depth 3 --max-entries 4"] {
      expect run_command("up --install-at /opt/up{options}") == CommandResult { stdout: "accept\n" }
    }

    for (option, reason) in [
      ("--max-depth 2", `depth budget exhausted: "lib/deep" (the limit is 2)`),
      ("--max-entries 3", `entry budget exhausted: "lib/deep" (the limit is 3)`),
      ("--max-time 0s", `time budget exhausted: "." (the limit is 0s)`),
    ] {
      expect run_command("up --install-at /opt/up {option}")
        == CommandResult { exit_code: 3, stdout: "review\n  review: {reason}\n" }
    }
  })
}

test "each budget that's exhausted has its own line" with scenarios {
  scenarios.run(main, autostart: false, () => {
    for path in ["up/a/x/f", "up/b/y", "up/c/z"] { scenarios.write_file(path, "") }
    outcome = run_command("up --install-at /opt/up --max-depth 2 --max-entries 4")
    expect outcome.exit_code == 3
    expect outcome.stdout.lines() == [
      "review",
      `  review: depth budget exhausted: "a/x" (the limit is 2)`,
      `  review: entry budget exhausted: "b" (the limit is 4), and 1 more`,
    ]
  })
}

test "--max-bytes limits what's read for a fingerprint, and is a bad option without one"
    with scenarios {
  with_sample("up", "a\n", () => {
    expect gate("up --fingerprint --max-bytes 8")
      == CommandResult { stdout: "accept\nfingerprint: {sample_fingerprint}\n" }
    expect gate("up --fingerprint --max-bytes 7") == CommandResult {
      exit_code: 3,
      stdout: "review\n  review: byte budget exhausted: \".\" (the limit is 7)\nfingerprint: none\n",
    }

    expect gate("up --fingerprint --max-bytes -1") is CommandResult { exit_code: 2, stdout: "", .. }
    expect gate("up --max-bytes 1G") == CommandResult {
      exit_code: 2,
      stderr: "addon-gate: --max-bytes needs --fingerprint, --expect or --approved (see --help)\n",
    }
  })
}

test "the default limits are those in README.md" with scenarios {
  with_upload(() => {
    help = run_command("--help").stdout
    for limit in ["32", "50000", "30s", "268435456", "1G"] {
      expect help.contains("({limit} by default)")
    }
  })
}

// ---- Runs that get no verdict ----

test "a missing upload or a bad option gets no verdict" with scenarios {
  with_upload(() => {
    expect gate("x")
      == CommandResult { exit_code: 2, stderr: "addon-gate: \"x\": no such file or folder\n" }
    expect run_command(each("up", "up --install-at chat")).exit_code == 2
    for arguments in ["", "up --max-depth -1", "up --max-time soon", "up --max-holes -1"] {
      expect gate(arguments) is CommandResult { exit_code: 2, stdout: "", .. }
    }
  })
}

test "a run that gets no verdict prints no report, and names what's wrong" with scenarios {
  with_script("hi\n", () => {
    scenarios.write_file("--help/run", "hi\n")
    for (arguments, culprit) in [
      ("up/run --install-at /opt/up --fingerprint", "up/run"),
      ("up --install-at /opt/../up", "--install-at"),
      ("up --install-at /opt/up --max-bytes 1G --list-all", "--max-bytes"),
      ("--help --install-at /opt/up", "alone"),
    ] {
      outcome = run_command(arguments)
      expect outcome is CommandResult { exit_code: 2, stdout: "", .. }
      expect outcome.stderr.contains(culprit)
    }
  })
}

test "an upload whose name asks for help gets no verdict" with scenarios {
  with_upload(() => {
    stderr = "addon-gate: --help and -h have to be given alone. For an upload with such a name, "
      + "put ./ before it (see --help)\n"
    name = each("--help", "-h")
    expect gate(name) == CommandResult { exit_code: 2, stderr }
    expect run_command("--install-at /opt/chat {name}") == CommandResult { exit_code: 2, stderr }
    expect run_command(name).exit_code == 0
  })
}

test "--expect takes nothing but 64 hex digits" with scenarios {
  with_sample("up", "a\n", () => {
    outcome = gate("up --expect={each(sample_fingerprint[..63], "", "none")}")
    expect outcome is CommandResult { exit_code: 2, stdout: "", .. }
    expect outcome.stderr.contains("--expect")
  })
}

test "--approved takes nothing but 64 hex digits, and doesn't go with --expect" with scenarios {
  with_script("hi\n", () => {
    for value in ["none", "", "{hi_fingerprint}0", "{hi_fingerprint} --expect {hi_fingerprint}"] {
      outcome = gate("up --approved={value}")
      expect outcome is CommandResult { exit_code: 2, stdout: "", .. }
      expect outcome.stderr.contains("--approved")
    }
  })
}

// ---- Fingerprints ----

test "a fingerprint is the last line, if one was asked for" with scenarios {
  with_sample("up", "a\n", () => {
    expect gate("up --fingerprint")
      == CommandResult { stdout: "accept\nfingerprint: {sample_fingerprint}\n" }
    expect gate("x --fingerprint") is CommandResult { exit_code: 2, stdout: "", .. }
  })
}

test "a fingerprint takes names as raw bytes, however the two folders are spelled" with scenarios {
  files = [("up/é/f", "1\n".bytes), (`up/a\b`, "2\n".bytes), ("up/z", "".bytes)]
  scenarios.run(main, autostart: false, files: files, () => {
    fingerprint = "45db5b186c04d6f0f6fa9caed9bec685f0368237e9914bdde4fa7aed4d0b094c"
    expect run_command("up/. --install-at //opt/./up/ --fingerprint")
      == CommandResult { stdout: "accept\nfingerprint: {fingerprint}\n" }
  })
}

test "a faithful copy matches, whatever it's named and wherever it will be installed"
    with scenarios {
  with_sample("copy", "a\n", () => {
    options = "--expect {sample_fingerprint.upper_ascii()}{each("", " --fingerprint")}"
    expect run_command("copy --install-at /srv/chat {options}")
      == CommandResult { stdout: "accept\nfingerprint: {sample_fingerprint}\n" }
  })
}

test "a rewritten upload is rejected, and its own fingerprint is shown" with scenarios {
  with_sample("up", "b\n", () => {
    rewritten = "1e6928cf9d2af0f97ab05f507526465a84fd87ef7be29d391345e5eda5d36751"
    expect gate("up --expect {sample_fingerprint}") == CommandResult {
      exit_code: 4,
      stdout: "reject\n  reject: not the expected upload: \".\"\nfingerprint: {rewritten}\n",
    }
  })
}

test "having no fingerprint is no mismatch" with scenarios {
  with_sample("up", each("a\n", "b\n"), () => {
    for (options, reason) in [
      ("--max-bytes 7", `byte budget exhausted: "." (the limit is 7)`),
      ("--fingerprint --max-depth 1", `depth budget exhausted: "lib" (the limit is 1)`),
    ] {
      expect gate("up --expect {sample_fingerprint} {options}")
        == CommandResult { exit_code: 3, stdout: "review\n  review: {reason}\nfingerprint: none\n" }
    }
  })
}

// ---- Approvals ----

test "--approved goes with --fingerprint and --max-bytes as --expect does" with scenarios {
  with_script("hi\n", () => {
    expect gate("up --approved {hi_fingerprint.upper_ascii()} --max-bytes 3")
      == CommandResult { stdout: "accept\nfingerprint: {hi_fingerprint}\n" }
    expect gate("up --approved {hi_fingerprint} --max-bytes 2") == CommandResult {
      exit_code: 3,
      stdout: "review\n  review: byte budget exhausted: \".\" (the limit is 2)\nfingerprint: none\n",
    }

    scenarios.write_file("up/run", "ho\n")
    rewritten = "9e7f97f768d7a972b341888354619db80ebd9391a66029864dc2b636b9c3c0ca"
    expect gate("up --approved {hi_fingerprint} --fingerprint") == CommandResult {
      exit_code: 4,
      stdout: "reject\n  reject: not the expected upload: \".\"\nfingerprint: {rewritten}\n",
    }
  })
}

test "an approval stands for the reasons to review, which are still shown" with scenarios {
  with_reviewed("hi\n", () => {
    outcome = gate("up --approved {reviewed_fingerprint}")
    expect outcome.exit_code == 0
    expect outcome.stdout.lines() == [
      "accept",
      `  approved: unusual mode: "cache" (mode 0777)`,
      `  approved: link to nothing: "log" -> "cache/today"`,
      "fingerprint: {reviewed_fingerprint}",
    ]

    for options in ["", " --fingerprint", " --expect {reviewed_fingerprint}"] {
      expect gate("up{options}").exit_code == 3
    }
  })
}

test "an approval stands for nothing in a rewritten upload" with scenarios {
  with_reviewed("ho\n", () => {
    outcome = gate("up --approved {reviewed_fingerprint}")
    expect outcome.exit_code == 4
    expect outcome.stdout.lines() == [
      "reject",
      `  reject: not the expected upload: "."`,
      `  review: unusual mode: "cache" (mode 0777)`,
      `  review: link to nothing: "log" -> "cache/today"`,
      "fingerprint: c78f32bbb19e54c579f934a745572c7552594e8ef5e72dc966ebf4c1c3de2429",
    ]
  })
}

test "with no fingerprint, --approved answers exactly as --expect does" with scenarios {
  with_reviewed("hi\n", () => {
    limit = each("--max-bytes 2", "--max-entries 2", "--max-depth 0", "--max-time 0s")
    outcome = gate("up {limit} --approved {reviewed_fingerprint}")
    expect outcome.exit_code == 3
    expect outcome == gate("up {limit} --expect {reviewed_fingerprint}")
  })
}

test "an approval doesn't stand for running out of time" with scenarios {
  with_script("hi\n", () => {
    reason = `time budget exhausted: "." (the limit is 0s)`
    expect run_command("up --install-at /opt/up --max-time 0s --approved {hi_fingerprint}")
      == CommandResult { exit_code: 3, stdout: "review\n  review: {reason}\nfingerprint: none\n" }
  })
}

test "an approval doesn't stand for a link that climbs after a loop" with scenarios {
  scenarios.run(main, autostart: false, () => {
    edit_disk([
      :folder("up"),
      :link("up/loop", "loop"),
      :link("up/secret", "loop/../../../etc/passwd"),
    ])

    outcome = gate("up --approved bb8f1ccc755f41af0657a27a7d4a7ec0cf835f965beeed98e182c38ba5af16ca")
    through = `through "loop" -> "loop"`
    expect outcome.exit_code == 4
    expect outcome.stdout.lines() == [
      "reject",
      `  reject: link leaves the add-on: "secret" -> "loop/../../../etc/passwd", ` + through,
      `  review: link loops, or passes through too many: "loop" -> "loop", ` + through,
      "fingerprint: none",
    ]
  })
}

// ---- Listing every occurrence ----

test "--list-all goes depth first, with a folder's names in byte order" with scenarios {
  scenarios.run(main, autostart: false, () => {
    for path in ["up/b/x/f", "up/a/long/f", "up/a.b/y/f"] { scenarios.write_file(path, "1\n") }
    outcome = gate("up --max-depth 2 --list-all")
    expect outcome.exit_code == 3
    expect outcome.stdout.lines() == [
      "review",
      `  review: depth budget exhausted: "a/long" (the limit is 2)`,
      `  review: depth budget exhausted: "a.b/y" (the limit is 2)`,
      `  review: depth budget exhausted: "b/x" (the limit is 2)`,
    ]

    expect gate("up --max-depth 2") == CommandResult {
      exit_code: 3,
      stdout: "review\n  review: depth budget exhausted: \"a.b/y\" (the limit is 2), and 2 more\n",
    }
  })
}

test "--list-all goes with the other options" with scenarios {
  with_script("hi\n", () => {
    expect gate("up --approved {hi_fingerprint} --list-all")
      == CommandResult { stdout: "accept\nfingerprint: {hi_fingerprint}\n" }

    for path in ["up/lib/f", "up/Z/f", `up/q"r/f`] { scenarios.write_file(path, "") }
    outcome = gate("up --list-all --max-depth 1 --expect {hi_fingerprint} --max-bytes 2")
    expect outcome.exit_code == 3
    expect outcome.stdout.lines() == [
      "review",
      `  review: depth budget exhausted: "Z" (the limit is 1)`,
      `  review: depth budget exhausted: "lib" (the limit is 1)`,
      `  review: depth budget exhausted: "q\"r" (the limit is 1)`,
      `  review: byte budget exhausted: "." (the limit is 2)`,
      "fingerprint: none",
    ]
  })
}

test "a path is shown whole up to 80 bytes, and escaped" with scenarios {
  (a, b, c, d) = ("a".repeat(40), "b".repeat(40), "c".repeat(40), "d".repeat(40))
  scenarios.run(main, autostart: false, () => {
    for name in ["{a}{b}", "{c}-{d}", `e\f`, "é"] { scenarios.write_file("up/{name}/f", "") }
    lines = ["\"{a}{b}\"", "\"{c}\"...\"{d}\"", `"e\\f"`, `"\xc3\xa9"`].map(
      shown => "  review: depth budget exhausted: {shown} (the limit is 1)\n"
    )
    expect run_command("up --install-at /opt/up --max-depth 1 --list-all")
      == CommandResult { exit_code: 3, stdout: "review\n{lines.join("")}" }
  })
}

test "--list-all shows each entry that an approval stands for" with scenarios {
  scenarios.run(main, autostart: false, files: [("up/bin/run", "hi\n")], () => {
    edit_disk([:folder("up/cache"), :mode("up/cache", 0o777), :mode("up/bin/run", 0o777)])

    fingerprint = "7777c36084e87d94b3a06b57e6a6b8eb0f8ec1a357a2b896ef28215d4e394d08"
    for (option, exit_code, verdict, label) in [
      ("", 3, "review", "review"),
      (" --approved {fingerprint}", 0, "accept", "approved"),
    ] {
      outcome = gate("up --fingerprint --list-all{option}")
      expect outcome.exit_code == exit_code
      expect outcome.stdout.lines() == [
        verdict,
        "  {label}: unusual mode: \"bin/run\" (mode 0777)",
        "  {label}: unusual mode: \"cache\" (mode 0777)",
        "fingerprint: {fingerprint}",
      ]
    }
  })
}

// These are in the order that --list-all gives them, and `shown` is how a report spells each.
table Spot | path: Str                 | shown: Str {
  capital  | "B"                       | `"B"`
  forger   | "a/\n  approved: nothing" | `"a/\x0a  approved: nothing"`
  deep     | "a/z/z"                   | `"a/z/z"`
  dotted   | "a.b"                     | `"a.b"`
  counter  | `q", and 1 more`          | `"q\", and 1 more"`
}

// These are in the order of their reasons, and `ending` follows the path in a report.
table Oddity | title: Str                               | ending: Str {
  writable   | "unusual mode"                           | " (mode 0666)"
  broken     | "link to nothing"                        | ` -> "gone"`
  looping    | "link loops, or passes through too many" | ` -> "/opt/chat/z", through "z" -> "z"`
}

fn plant(oddity: Oddity, spot: Spot) {
  path = system.any_path("up/{spot.path}")
  match oddity {
    :writable => edit_disk([:file(path), :mode(path, 0o666)])
    :broken => edit_disk([:link(path, "gone")])
    :looping => edit_disk([:link(path, "/opt/chat/z")])
  }
}

test "whatever an approval stands for, the moderator was shown on a line of its own" (
  drawn: List<(Spot, Oddity)>,
) with scenarios {
  planted = Map.of_pairs(drawn)
  var lines = List<Text>()
  for oddity in Oddity.all {
    for spot in Spot.all.filter(spot => planted.get(spot) == oddity) {
      lines.push("{oddity.title}: {spot.shown}{oddity.ending}")
    }
  }

  lines.push(`link loops, or passes through too many: "z" -> "z", through "z" -> "z"`)
  scenarios.run(main, autostart: false, files: [("up/a/z/plain", "")], () => {
    edit_disk([:link("up/z", "z")])
    for spot, oddity in planted { plant(oddity, spot) }

    moderated = gate("up --fingerprint --list-all").stdout
    (shown, ending) = moderated.cut_text("fingerprint: ")
    expect shown == "review\n" + lines.map(line => "  review: {line}\n").join("")

    fingerprint = ending else panic("these reasons leave one")
    approved = lines.map(line => "  approved: {line}\n").join("")
    expect gate("up --list-all --approved {fingerprint.trim()}")
      == CommandResult { stdout: "accept\n{approved}fingerprint: {fingerprint}" }
  })
}

// ---- Time that runs out at any moment ----

// What a run has to print after its reasons, if it gives no fingerprint.
fn ending_for(options: Str) -> Str {
  if options.is_empty() { "" } else { "fingerprint: none\n" }
}

const most_operations = 100

test "time can run out at any call to the disk" with scenarios {
  with_upload(() => {
    (operation, options) = (each(1..=most_operations), each("", " --fingerprint"))
    (outcome, delay) = sim.pause_at_file_operation(
      operation,
      1m,
      () => gate("up --max-time 5s{options}"),
      _ => tasks.sleep(5s),
    )

    if operation == most_operations { expect delay is none }  // So no call was left out.
    expect outcome.stdout
      == if delay is none {
        "accept\n{if options.is_empty() { "" } else { "fingerprint: {small_fingerprint}\n" }}"
      } else {
        "review\n  review: time budget exhausted: \".\" (the limit is 5s)\n{ending_for(options)}"
      }
  })
}

test "wherever the disk stops answering, the run ends a second after its budget" with scenarios {
  with_upload(() => {
    path = each("up", "up/a", "up/a/b", "up/c")
    main_host().edit_disk(disk => { expect disk.stall(path) })
    options =
      each("", " --fingerprint", " --expect {small_fingerprint}", " --approved {small_fingerprint}")
    process = start_command("up --max-time 5s --install-at /opt/chat{options}")

    _ = tasks.sleep(5999ms)
    expect process.exit_code() is none
    _ = tasks.sleep(2ms)
    expect process.exit_code() == 3
    expect process.stdout()
      == "review\n  review: time budget exhausted: \".\" (the limit is 5s)\n{ending_for(options)}"
  })
}

// ---- Uploads that change at any moment ----

type Tampering = add | remove | rewrite | chmod | hard_link | add_and_remove | swap_for_link

fn tamper(how: Tampering) {
  here = io.Folder.open_to_edit(".")
  (up, a) = (here.subfolder("up"), here.subfolder("up/a"))
  match how {
    :add => file_details.append("up/a/new", "", 0o644)
    :remove => expect FileControl.remove_in(a.handle, "b") is :done
    :rewrite => {
      before = file_details.metadata("up/a/b", follow: false) else panic("it's in the upload")
      :ok(file) = Disk.open(a.handle.entry("b"), :write, :default) else panic("it's writable")
      file.write_at(0, "9")
      file_details.set_times("up/a/b", before.modified, before.accessed)
    }
    :chmod => file_details.chmod("up/a/b", 0o700)
    :hard_link => file_details.make_hard_link("up/a/b", "beside")
    :add_and_remove => {
      file_details.append("up/new", "", 0o644)
      expect FileControl.remove_in(up.handle, "new") is :done
    }
    :swap_for_link => {
      file_details.append("b", "", 0o644)
      file_details.chmod("b", 0o4755)
      expect FileControl.rename_new_in(up.handle, "a", here.handle, "moved") is :done
      file_details.make_symlink("..", "up/a")
    }
  }
}

// Runs the gate, and makes `edits` just before its call to the disk with that number. Returns its
// result, and whether it got as far as that call. Until the disk's clock ticks, a change can't be
// told from one made before the run, so by default the edits wait for that.
fn gate_with_edits_at(
  operation: Int,
  arguments: Str,
  edits: [DiskEdit],
  waits_for_tick: Bool = true,
) -> (CommandResult, Bool) {
  began = Clock.monotonic()
  (outcome, editing) = sim.pause_at_file_operation(
    operation,
    1m,
    () => gate(arguments),
    _ => {
      if waits_for_tick and Clock.monotonic() - began < 10ms { _ = tasks.sleep(10ms) }
      edit_disk(edits)
    },
  )

  if operation == most_operations { expect editing is none }  // So no call was left out.
  (outcome, editing is not none)
}

test "an upload that changes before any call to the disk isn't accepted" with scenarios {
  with_upload(() => {
    how = each(Tampering.all)
    (operation, options) = (each(1..=most_operations), each("", " --fingerprint"))
    (outcome, was_changed) = gate_with_edits_at(operation, "up{options}", [:tamper(how)])

    expect (outcome.exit_code == 0) == not was_changed
    expect outcome.stdout.contains("changed during inspection") == was_changed
    if was_changed { expect outcome.stdout.ends_with(ending_for(options)) }
    expect not outcome.stdout.contains("setuid")
  })
}

test "an approved upload that changes isn't accepted, even if the change leaves its fingerprint"
    with scenarios {
  with_reviewed("hi\n", () => {
    (operation, arguments) = (each(1..=most_operations), "up --approved {reviewed_fingerprint}")
    (outcome, was_changed) = gate_with_edits_at(operation, arguments, [:mode("up/run", 0o664)])

    expect outcome.exit_code == if was_changed { 3 } else { 0 }
    expect outcome.stdout.contains("approved:") == not was_changed
  })
}

test "swapping the upload's own folder for a link never leads outside" with scenarios {
  with_upload(() => {
    swap: List<DiskEdit> = [:file("b"), :mode("b", 0o4755), :move_away("up"), :link("up", ".")]
    (outcome, was_swapped) =
      gate_with_edits_at(each(1..=most_operations), "up", swap, waits_for_tick: false)

    expect (outcome.exit_code == 0) == not was_swapped
    expect not outcome.stdout.contains("setuid")
  })
}
