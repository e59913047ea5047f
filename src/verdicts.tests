import ./trees { top }

test "the reasons that reject are those in README.md" {
  expect Reason.all.filter(reason => decide([Finding { reason, at: top }]) is :reject) == [
    :unexpected,
    :escaping_link,
    :special_file,
    :set_id,
    :capabilities,
    :sparse_file,
    :outside_hard_link,
    :mount_point,
  ]
}

test "the reasons that leave an upload its fingerprint are those in README.md" {
  expect Reason.all.filter(reason => allow_fingerprint([Finding { reason, at: top }]))
    == [:unexpected, :unusual_mode, :open_acl, :sparse_total, :broken_link, :looping_link]
}

test "an approval stands for every review that has a fingerprint, but for an open ACL" {
  reason = each(Reason.all)
  findings = [Finding { reason, at: top }]
  is_covered =
    decide(findings) is :review and allow_fingerprint(findings) and reason is not :open_acl
  expect decide(findings, is_approved: true) == if is_covered { :accept } else { decide(findings) }
}
