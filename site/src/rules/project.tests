import ./scenes { frames, pin_box, recording_of, still_mask, window_at }

fn example() -> Project {
  Project(recording_of([window_at(0, 0)]), [still_mask(pin_box, frames(0, 5))])
}

test "a mask can reach the recording's last frame" {
  var project = example()
  project.change_mask(1, mask => mask.span = frames(11, 11))
  project.change_mask(1, mask => mask.path.set(11, pin_box))
  project.add_mask(11, pin_box)
  expect project.masks.map(mask => mask.span) == [frames(11, 11), frames(0, 11)]
  expect project.masks.all(mask => mask.path.has_key(11))
}

test "a project isn't read if a mask goes past its last frame" {
  text = json.encode(example())
  expect json.try_decode<Project>(text.replace(`"last":5`, `"last":11`)) is not none
  expect json.try_decode<Project>(text.replace(`"last":5`, `"last":12`)) is none
}

test "a fix is refused if its new mask's id has been taken since" {
  var project = example()
  project.accept(Fix { mask: still_mask(pin_box, frames(6, 11)), replaces: none })
  expect project == example()
}
