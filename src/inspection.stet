// One inspection, from opening the upload to the list of what's wrong with it.
import system { FileTime }
import tasks
import ./budgets { Budgets, Deadline, OutOfTime }
import ./changes
import ./fingerprints { Fingerprint, Request }
import ./handles { Upload }
import ./hard_links { Explanation }
import ./hazards
import ./install { InstallFolder }
import ./links
import ./lookup
import ./trees { Tree, top }
import ./verdicts { Finding }
import ./walking
import ./watching { Coverage }

pub data Policy {
  install: InstallFolder,
  budgets: Budgets,
  max_holes: Int,
  request: Request? = none,  // for a fingerprint. Without one, no contents are read
}

pub data Inspection { tree: Tree, findings: List<Finding>, fingerprint: Fingerprint? = none }

// The upload was watched, and neither a second look at all of `tree` nor the watches after it
// showed a change.
spec fn held_still(tree: Tree) -> Bool {
  watching.start returned :watched(_)
    and (any changes.recheck(_, rechecked, _, _) returned none { identical(rechecked, tree) })
    and after changes.recheck returned _ { handles.first_change returned none }
}

// Fails only if the upload's own folder can't be read.
pub fn inspect(path: Path, policy: Policy) -> Inspection {
  claim if succeeds { walking.is_within(result.tree, policy.budgets) }
  claim if succeeds { hard_links.has_no_doubtful_charge(result.findings) }

  // An upload is only clean, or given a fingerprint, if it was seen whole, in time and unchanged.
  claim if succeeds and (result.findings.is_empty() or result.fingerprint is not none) {
    walking.is_fully_listed(result.tree) and Deadline.check never failed and held_still(result.tree)
  }

  // What an accepted upload has to meet even with an approval, and then what else without one.
  claim if succeeds and verdicts.can_all_be_approved(result.findings) {
    walking.has_every_acl(result.tree)
      and hazards.has_no_grave_hazard(result.tree, policy.max_holes)
      and links.stay_inside_unless_found(result.tree, policy.install, result.findings)
  }

  claim if succeeds and result.findings.is_empty() {
    hazards.has_ordinary_modes(result.tree)
      and lookup.every_link_stays_inside(result.tree, policy.install)
  }

  // With a required fingerprint, no other upload is accepted, and only another is charged with it.
  claim if succeeds and result.findings.is_empty() and policy.request?.required is some(required) {
    result.fingerprint == required
  }

  claim if succeeds {
    result.findings.any(finding => finding.reason is :unexpected)
      == (result.fingerprint is some(actual)
        and policy.request?.required is some(required)
        and actual != required)
  }

  // A fingerprint that was asked for is missing just when a reason says why, and is this tree's.
  claim if succeeds and policy.request is not none {
    (result.fingerprint is not none)
      == result.findings.all(finding => finding.reason.allows_fingerprint)
  }

  claim if succeeds and result.fingerprint is some(given) {
    any fingerprints.read(_, hashed, _) returned answer {
      identical(hashed, result.tree) and answer == given
    }
  }

  // Contents are read in one pass, on request, within the byte budget and before the second look.
  // By then there's no reason to reject, nor a missing name that could become one.
  claim never uses Fs.read except [fingerprints.read]
  claim fingerprints.read.calls.size <= 1
  claim before fingerprints.read(_, hashed, _) {
    policy.request is some(request)
      and fingerprints.bytes_in(hashed.nodes) <= request.max_bytes
      and changes.recheck never called
      and any links.judge(_, _, _, found) returned _ {
        found.all(
          finding => not finding.reason.rejects and finding.reason is not :unmatched_hard_link
        )
      }
  }

  // Stamps are compared with a time from before the upload was first looked at.
  claim before Clock.now { Upload.open never called }
  claim before changes.recheck(_, _, since, _) {
    any Clock.now returned now { since == FileTime.of(now) }
  }

  // Every pass starts from the same folder, and its path is checked again for each watch.
  claim Upload.open.calls.size <= 1
  claim before Watch.add {
    Upload.check_in_place returned _
      and after Watch.add returned _ { Upload.check_in_place returned _ }
  }

  // The walk waits for every watch, and for the disk's clock to tick.
  claim before handles.watch { walking.walk never called }
  claim before walking.walk {
    watching.start returned _
      and any changes.settling_time returned wait { Deadline.sleep(_, wait) returned _ }
  }

  conclude(gather(path, policy), policy)
}

// What the passes over an upload came to. If time ran out, it has what was known by then.
data Evidence {
  tree: Tree,
  findings: List<Finding> = [],      // from the walk, the entries' metadata and the links
  explanation: Explanation? = none,  // a change during the walk, if a hard link is missing a name
  fingerprint: Fingerprint? = none,  // as it was read, whether or not the upload then held still
  unread: Finding? = none,           // what ended the reading early
  objection: Finding? = none,        // the second look's, or else the watches'
  is_late: Bool = false,
}

// Makes every pass over the upload, and leaves what's reported to `conclude`.
fn gather(path: Path, policy: Policy) -> Evidence {
  claim if succeeds { verdicts.has_no_conclusion(result.findings) }
  claim if succeeds and result.unread is some(found) { verdicts.is_obstacle(found) }
  claim if succeeds and result.objection is some(found) { verdicts.is_obstacle(found) }

  deadline = Deadline.after(policy.budgets.time)
  started = FileTime.of(Clock.now())
  upload = Upload.open(path)
  folder = upload.reopen()
  var evidence = Evidence { tree: Tree.new(upload.metadata) }
  var coverage = Coverage.unwatched(:canceled)

  {
    coverage = watching.start(upload, policy.budgets, deadline)
    deadline.sleep(changes.settling_time(upload.metadata))
    walking.walk(folder, policy.budgets, deadline, edit evidence.tree, edit evidence.findings)
  } catch OutOfTime(_) {
    evidence.is_late = true
  }

  prove if not evidence.is_late and verdicts.allow_fingerprint(evidence.findings) {
    walking.is_fully_listed(evidence.tree) and walking.has_every_acl(evidence.tree)
  }

  prove verdicts.has_no_conclusion(evidence.findings)

  // This is quick, so it's done even when time has run out: padding shouldn't hide what was seen.
  evidence.judge_metadata(policy)
  evidence.explanation = hard_links.seek_explanation(evidence.tree, evidence.findings, coverage)

  {
    links.judge(evidence.tree, policy.install, deadline, edit evidence.findings)

    // This comes before the second look, so that a change while reading is noticed too.
    if policy.request is not none { evidence.read_contents(upload, deadline) }
    evidence.objection = changes.recheck(upload, evidence.tree, started, deadline)
      else coverage.objection(evidence.tree)
    deadline.check()
  } catch OutOfTime(_) {
    evidence.is_late = true
  }

  // The limit on waits can run out before the deadline, as src/time_limits.stet explains.
  if tasks.is_canceled() { evidence.is_late = true }
  evidence
}

fn Evidence.judge_metadata(edit self, policy: Policy) {
  claim if policy.request is some(request) and verdicts.allow_fingerprint(@findings) {
    fingerprints.bytes_in(@tree.nodes) <= request.max_bytes
  }

  @findings.append(hazards.find(@tree, policy.max_holes))
  if policy.request is some(request)
      and fingerprints.check_size(@tree, request.max_bytes) is some(found) {
    @findings.push(found)
  }
}

fn Evidence.read_contents(edit self, upload: Upload, deadline: Deadline) {
  if not verdicts.allow_fingerprint(@findings) { return }

  @fingerprint = fingerprints.read(upload, @tree, deadline) catch Finding(found) {
    @unread = found
    none
  }
}

// Decides which reasons are reported, and whether the fingerprint counts. Each step only goes by
// the reasons above it.
fn conclude(take evidence: Evidence, policy: Policy) -> Inspection uses nothing {
  Evidence { tree, explanation, unread, objection, is_late, .. } = evidence
  var findings = take evidence.findings
  if is_late { findings.push(verdicts.out_of_time(policy.budgets.time)) }

  // The second look may have ended at the same entry as the reading, for the same reason.
  if unread is some(found) and unread != objection { findings.push(found) }
  if objection is some(found) and is_worth_reporting(found, findings, policy) {
    findings.push(found)
  }

  findings = hard_links.settle(tree, findings, explanation)

  fingerprint = if verdicts.allow_fingerprint(findings) { evidence.fingerprint } else { none }
  if fingerprint is some(actual)
      and policy.request?.required is some(required)
      and actual != required {
    findings.push(Finding { reason: :unexpected, at: top })
  }

  Inspection { tree: take evidence.tree, findings, fingerprint }
}

// Any other finding may be why the upload isn't watched, and is the better thing to report. But a
// missing fingerprint needs a reason that rules one out.
fn is_worth_reporting(objection: Finding, others: [Finding], policy: Policy) -> Bool {
  if objection.reason is not :unwatched { return true }
  if policy.request is none { others.is_empty() } else { verdicts.allow_fingerprint(others) }
}
