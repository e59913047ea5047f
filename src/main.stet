// addon-gate UPLOAD --install-at FOLDER
//
// Inspects an unpacked add-on, prints the verdict with its reasons, and exits with its code.
import cli
import io
import settings { SizeBase }
import ./budgets { Budgets }
import ./fingerprints { Fingerprint, Request }
import ./inspection { Policy }
import ./install { InstallFolder }
import ./report { Layout }
import ./time_limits
import ./verdicts

claim never uses files except [files.read]

const no_verdict: u8 = 2
const default_max_bytes = 1 << 30

// Inspects an unpacked add-on. Exits with 0 for accept, 3 for review, 4 for reject, and 2 if
// there's no verdict.
data Options {
  upload: cli.File,            // the folder that the add-on was unpacked into
  install_at: InstallFolder,   // the absolute path that UPLOAD will have once installed
  max_depth: Size = 32,        // how many levels deep an entry may be
  max_entries: Size = 50_000,  // how many files, folders and links there may be
  max_time: Duration = 30s,    // how long the inspection may take
  // how many bytes of holes sparse files may have, such as 64M
  max_holes: ByteCount = ByteCount { bytes: 256 << 20 },
  fingerprint: Bool,  // read the files' contents too, and print the upload's fingerprint
  expected: Fingerprint?,  // the same, and reject an upload that has another fingerprint
  approved: Fingerprint?,  // in place of --expect, if a moderator approved that upload by hand
  max_bytes: ByteCount?,  // how many bytes may be read for a fingerprint (1G by default)
  list_all: Bool,  // give each occurrence of a reason its own line, and not just one example
}
  where max_bytes is none or fingerprint or expected is not none or approved is not none,
    "--max-bytes needs --fingerprint, --expect or --approved",
    expected is none or approved is none, "--approved can't be given with --expect"

Options is cli.Cli {
  upload as "UPLOAD",
  install_at as "--install-at FOLDER",
  max_holes as "--max-holes SIZE",
  expected as "--expect HEX",
  approved as "--approved HEX",
  max_bytes as "--max-bytes SIZE"
}

data ByteCount { bytes: Int }

ByteCount is Shown, FromText {
  misfit = "must be a size, such as 4096 or 64M"
  fn text(self) -> Text { "{@bytes}" }
  fn read(text: Str) -> ByteCount? { ByteCount { bytes: try SizeBase.binary.parse_size(text) } }
}

// The fingerprint that the upload has to have.
fn Options.required(self) -> Fingerprint? { @expected else @approved }

fn Options.wants_fingerprint(self) -> Bool { @fingerprint or @required() is not none }

fn Options.policy(self) -> Policy {
  request = Request { max_bytes: @max_bytes?.bytes else default_max_bytes, required: @required() }
  Policy {
    install: @install_at,
    budgets: Budgets { depth: @max_depth, entries: @max_entries, time: @max_time },
    max_holes: @max_holes.bytes,
    request: if @wants_fingerprint() { request } else { none },
  }
}

spec fn was_accepted() -> Bool {
  any inspection.inspect(_, _) returned found { found.findings.is_empty() }
}

spec fn was_approved(options: Options) -> Bool {
  options.approved is some(approved) and any inspection.inspect(_, _) returned found {
    found.fingerprint == approved and verdicts.can_all_be_approved(found.findings)
  }
}

// An inspection takes at least two arguments, so nobody is waiting for a verdict.
spec fn has_one_argument() -> Bool {
  any Env.args returned arguments { arguments.size == 1 }
}

fn main() -> u8 {
  claim if result == 0 {
    was_accepted() or has_one_argument() or any run(given) returned _ { was_approved(given) }
  }

  claim before Exit.quit(code) { code == 3 }

  options = cli.read<Options>("addon-gate", prints_help: false) catch e { return report_usage(e) }
  run(options) catch e { io.report(no_verdict, "addon-gate: {e}") }
}

// Help exits with 0, as accept does, and a member may have named an upload --help.
fn report_usage(error: cli.Error) -> u8 {
  if error.reason is :help and Env.args().size != 1 {
    return cli.report(
      cli.invalid(
        "addon-gate",
        "--help and -h have to be given alone. For an upload with such a name, put ./ before it",
      )
    )
  }

  cli.report(error)
}

fn run(options: Options) -> u8 {
  claim if succeeds and result == 0 { was_accepted() or was_approved(options) }
  claim if succeeds and was_approved(options) { result == 0 }
  claim if succeeds and result == 0 and options.expected is some(expected) {
    any inspection.inspect(_, _) returned found { found.fingerprint == expected }
  }

  claim if succeeds and result == 0 and options.approved is some(approved) {
    any inspection.inspect(_, _) returned found { found.fingerprint == approved }
  }

  claim before fingerprints.read {
    options.fingerprint or options.expected is not none or options.approved is not none
  }

  layout = Layout { lists_all: options.list_all, shows_fingerprint: options.wants_fingerprint() }
  inspected = time_limits.inspect(options.upload.path(), options.policy(), layout)
  is_approved = options.approved is some(approved) and inspected.fingerprint == approved
  io.write_stdout(report.render(inspected, is_approved, layout))
  verdicts.decide(inspected.findings, is_approved).exit_code
}
