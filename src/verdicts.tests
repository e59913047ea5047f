import ./trees { top }

test "the reasons that reject are those in README.md" {
  expect Reason.all.filter(reason => decide([Finding { reason, at: top }]) is :reject) == [
    :escaping_link,
    :special_file,
    :set_id,
    :capabilities,
    :sparse_file,
    :outside_hard_link,
    :mount_point,
  ]
}
