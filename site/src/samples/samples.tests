import ../rules/audit { judge_all, leaks_in_order }
import ../rules/fix_all { fix_all }

test "every sample has leaks, and a few keyframes for each mask close them" {
  var project = each(Sample.refund, Sample.api_key, Sample.spammer).project()
  expect not leaks_in_order(judge_all(project.recording, project.masks)).is_empty()
  fix_all(project.recording, edit project.masks)
  expect leaks_in_order(judge_all(project.recording, project.masks)).is_empty()
  for mask in project.masks { expect mask.path.keys.size <= 25 }
}
