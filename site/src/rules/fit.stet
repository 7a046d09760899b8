// Adds a few keyframes to a path, so that it encloses a given box on each of some frames.
import ./mask { box_on }
import ./rect { KeyRect, Rect }
import ./track { Track }

// On this frame the path has to enclose `needed`, and keep within `slack` pixels of `ideal`.
pub data Target { frame: Size, needed: Rect, ideal: Rect, slack: Size } where ideal.encloses(needed)

pub spec fn asks_for(targets: [Target], frame: Int, box: Rect) -> Bool {
  any target in targets { target.frame == frame and target.needed.encloses(box) }
}

pub spec fn are_one_to_a_frame(targets: [Target]) -> Bool {
  targets.all_distinct(target => target.frame)
}

// Puts two lists together. Where both have a target for a frame, one that takes in both is left.
pub fn merge(first: [Target], second: [Target]) -> List<Target> {
  claim every target in first { asks_for(result, target.frame, target.needed) }
  claim every target in second { asks_for(result, target.frame, target.needed) }
  claim if are_one_to_a_frame(first) { are_one_to_a_frame(result) }
  claim if are_one_to_a_frame(second) {
    every target in result { target.comes_from(first, second) }
  }

  var merged: List<Target> = first
  for at, extra in second {
    invariant if are_one_to_a_frame(second) {
      every target in merged { target.comes_from(first, second[..at]) }
    }

    absorb(edit merged, extra)
  }

  merged
}

// It's in one of the lists, or it joins the targets that they have for its frame.
spec fn Target.comes_from(self, first: [Target], second: [Target]) -> Bool {
  if first.has(self) or second.has(self) { return true }
  any one in first {
    any other in second {
      one.frame == @frame
        and other.frame == @frame
        and @ideal == one.ideal.joined(other.ideal)
        and @slack == other.slack
    }
  }
}

fn absorb(edit targets: List<Target>, extra: Target) {
  claim every target in old targets { asks_for(targets, target.frame, target.needed) }
  claim asks_for(targets, extra.frame, extra.needed)
  claim if are_one_to_a_frame(old targets) { are_one_to_a_frame(targets) }
  claim every target in targets { target.comes_from(old targets, [extra]) }

  at = targets.find_where(target => target.frame == extra.frame) else return targets.push(extra)
  needed = targets[at].needed.joined(extra.needed)
  ideal = targets[at].ideal.joined(extra.ideal)
  targets[at] = Target { ..extra, needed, ideal }
}

pub fn fit(start: Track<KeyRect>, targets: [Target]) -> Track<KeyRect> {
  // Two targets on one frame could take its keyframe from each other forever.
  proved require are_one_to_a_frame(targets)
  claim every target in targets { target.is_met_by(result) }
  claim every key in start.keys { result.has_key(key.frame) }
  claim every key in result.keys {
    start.has_key(key.frame) or targets.any(target => target.frame == key.frame)
  }

  claim terminates

  var path = copy start
  while worst_miss(path, targets) is some(target) {
    // A keyframe settles its target for good.
    decreases targets.count(other => not other.is_settled_by(path))

    path.set(target.frame, target.ideal)
  }

  // A later keyframe often makes an earlier one needless.
  added = path.keys.filter(key => not start.has_key(key.frame))
  for key in added {
    var simpler = copy path
    simpler.remove(key.frame)
    if worst_miss(simpler, targets) is none { path = simpler }
  }

  path
}

pub spec fn Target.is_met_by(self, path: Track<KeyRect>) -> Bool {
  box = box_on(path, @frame)
  box.encloses(@needed) and box.is_within(@slack, @ideal)
}

spec fn Target.is_settled_by(self, path: Track<KeyRect>) -> Bool {
  any key in path.keys { key.frame == @frame and key.value == @ideal }
}

fn worst_miss(path: Track<KeyRect>, targets: [Target]) -> Target? {
  claim if result is some(missed) { targets.has(missed) and not missed.is_settled_by(path) }
  claim if result is none {
    every target in targets { target.is_met_by(path) }
  }

  var worst: Target? = none
  var farthest = 0
  for target in targets {
    box = box_on(path, target.frame)
    gap = distance(box, target.ideal)
    is_missed = gap > target.slack or not box.encloses(target.needed)
    if is_missed and (worst is none or gap > farthest) { (worst, farthest) = (target, gap) }
  }

  worst
}

fn distance(a: Rect, b: Rect) -> Int {
  across = max((a.left - b.left).abs(), (a.right - b.right).abs())
  down = max((a.top - b.top).abs(), (a.bottom - b.bottom).abs())
  max(across, down)
}
