import ./scenes { Scene }

// The plain way, which looks at every target again after each change.
fn fit_slowly(start: Track<KeyRect>, targets: [Target]) -> Track<KeyRect> {
  var path = copy start
  while farthest_miss(path, targets) is some(target) { path.set(target.frame, target.ideal) }
  for frame in path.frames().filter(frame => not start.frames().has(frame)) {
    var simpler = copy path
    simpler.remove(frame)
    if farthest_miss(simpler, targets) is none { path = simpler }
  }

  path
}

fn farthest_miss(path: Track<KeyRect>, targets: [Target]) -> Target? {
  gaps = targets.map(target => distance(box_on(path, target.frame), target.ideal))
  List
    .filled_by(targets.size, at => at)
    .filter(at => {
      gaps[at] > targets[at].slack
        or not box_on(path, targets[at].frame).encloses(targets[at].needed)
    })
    .sorted_by(at => -gaps[at])
    .first()
    .map(at => copy targets[at])
}

test "fitting sets just the keyframes that the plain way does" (scene: Scene, is_backward: Bool) {
  masks = scene.all_masks()
  var targets = List<Target>()
  for frame in masks[1].span.first..=masks[1].span.last {
    needed = masks[1].box_at(frame).joined(scene.recording().field_box(scenes.pin, frame))
    targets.push(Target { frame, needed, ideal: needed.padded(frame % 3), slack: 4 })
  }

  if is_backward { targets.reverse() }
  expect fit(masks[0].path, targets) == fit_slowly(masks[0].path, targets)
}
