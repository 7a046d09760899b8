import ../rules/audit { judge_all, leaks_in_order }

test "every sample has leaks, and a few keyframes for each mask close them" {
  var project = each(Sample.refund, Sample.api_key, Sample.spammer).project()
  expect not leaks_in_order(judge_all(project.recording, project.masks)).is_empty()
  project.fix_all()
  expect leaks_in_order(judge_all(project.recording, project.masks)).is_empty()
  for mask in project.masks { expect mask.path.keys.size <= 25 }
}
