import test_tabs { becomes_true, open_tab }
import ../page { keyframes, open_card }

with test_tabs

test "Add keyframe removes none, though playback reaches one before it's let go" {
  tab = open_tab("/")
  tab.resize(1400, 800)
  open_card(tab, "Masks", "Name mask")
  before = keyframes(tab)
  is_by_key = each(false, true)
  tab.click("Play")
  if is_by_key {
    tab.focus("Add keyframe")
    tab.key_down("space")
  } else {
    tab.hover("Add keyframe")
    tab.pointer_down()
  }

  expect becomes_true(1s, () => tab.is_visible("Remove keyframe"))
  if is_by_key { tab.key_up("space") } else { tab.pointer_up() }
  expect keyframes(tab).size == before.size + 1 and before.all(frame => keyframes(tab).has(frame))
}
