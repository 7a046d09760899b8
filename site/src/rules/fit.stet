// Adds a few keyframes to a path, so that it encloses a given box on each of some frames.
import ./mask { box_on, box_stays }
import ./rect { KeyRect, Rect }
import ./track { Track }

// On this frame the path has to enclose `needed`, and keep within `slack` pixels of `ideal`.
pub data Target { frame: Size, needed: Rect, ideal: Rect, slack: Size } where ideal.encloses(needed)

pub spec fn asks_for(targets: [Target], frame: Int, box: Rect) -> Bool {
  any target in targets { target.frame == frame and target.needed.encloses(box) }
}

pub spec fn are_one_to_a_frame(targets: [Target]) -> Bool {
  targets.all_distinct(target => target.frame)
}

// Puts two lists together. Where both have a target for a frame, one that takes in both is left.
pub fn merge(first: [Target], second: [Target]) -> List<Target> {
  claim every target in first { asks_for(result, target.frame, target.needed) }
  claim every target in second { asks_for(result, target.frame, target.needed) }
  claim if are_one_to_a_frame(first) { are_one_to_a_frame(result) }
  claim if are_one_to_a_frame(second) {
    every target in result { target.comes_from(first, second) }
  }

  var merged: List<Target> = first
  for at, extra in second {
    invariant if are_one_to_a_frame(second) {
      every target in merged { target.comes_from(first, second[..at]) }
    }

    absorb(edit merged, extra)
  }

  merged
}

// It's in one of the lists, or it joins the targets that they have for its frame.
spec fn Target.comes_from(self, first: [Target], second: [Target]) -> Bool {
  if first.has(self) or second.has(self) { return true }
  any one in first {
    any other in second {
      one.frame == @frame
        and other.frame == @frame
        and @ideal == one.ideal.joined(other.ideal)
        and @slack == other.slack
    }
  }
}

fn absorb(edit targets: List<Target>, extra: Target) {
  claim every target in old targets { asks_for(targets, target.frame, target.needed) }
  claim asks_for(targets, extra.frame, extra.needed)
  claim if are_one_to_a_frame(old targets) { are_one_to_a_frame(targets) }
  claim every target in targets { target.comes_from(old targets, [extra]) }

  at = targets.find_where(target => target.frame == extra.frame) else return targets.push(extra)
  needed = targets[at].needed.joined(extra.needed)
  ideal = targets[at].ideal.joined(extra.ideal)
  targets[at] = Target { ..extra, needed, ideal }
}

pub fn fit(start: Track<KeyRect>, targets: [Target]) -> Track<KeyRect> {
  // Two targets on one frame could take its keyframe from each other forever.
  proved require are_one_to_a_frame(targets)
  claim every target in targets { target.is_met_by(result) }
  claim every key in start.keys { result.has_key(key.frame) }
  claim every key in result.keys {
    start.has_key(key.frame) or targets.any(target => target.frame == key.frame)
  }

  claim terminates

  var path = copy start
  var misses = targets.map(target => target.miss(path))
  while worst(misses) is some(at) {
    invariant are_the_misses(misses, targets, path)

    // A keyframe settles its target for good.
    decreases targets.count(other => not other.is_settled_by(path))

    settle(edit path, edit misses, targets, at)
  }

  // A later keyframe often makes an earlier one needless.
  added = path.keys.filter(key => not start.has_key(key.frame))
  for key in added { remove_if_needless(edit path, key.frame, targets) }
  path
}

// Sets a keyframe on a target. Only the targets up to the keyframes next to it are measured again,
// since a path may have one on most frames, and be given hundreds more.
fn settle(edit path: Track<KeyRect>, edit misses: List<Int>, targets: [Target], at: Size) {
  proved require at < targets.size and are_the_misses(misses, targets, path)
  claim are_the_misses(misses, targets, path)
  claim targets[at].is_settled_by(path) and path.differs_only_on(targets[at].frame, old path)

  frame = targets[at].frame
  path.set(frame, targets[at].ideal)
  proof far_boxes_stay(path, old path, frame, targets)
  (earlier, later) = path.neighbors(frame)
  for i, target in targets {
    if earlier < target.frame < later { misses[i] = target.miss(path) }
  }
}

fn remove_if_needless(edit path: Track<KeyRect>, frame: Int, targets: [Target]) {
  claim every target in targets {
    if target.is_met_by(old path) { target.is_met_by(path) }
  }

  claim every key in path.keys { (old path).has_key(key.frame) }
  claim path.differs_only_on(frame, old path)

  var simpler = copy path
  simpler.remove(frame)
  proof far_boxes_stay(path, simpler, frame, targets)

  // Taking a keyframe away moves no box beyond its neighbors, so only a target between them can
  // need it. Looking at the rest would make a long path slow to fit.
  (earlier, later) = path.neighbors(frame)
  is_needed = targets.any(target => earlier < target.frame < later and target.miss(simpler) > 0)
  if not is_needed { path = simpler }
}

// Setting or removing a keyframe moves a target's box only between the keyframes next to it.
proof fn far_boxes_stay(one: Track<KeyRect>, other: Track<KeyRect>, frame: Int, targets: [Target]) {
  require one.differs_only_on(frame, other)
  claim every target in targets {
    (earlier, later) = one.neighbors(frame)
    earlier < target.frame < later or box_on(one, target.frame) == box_on(other, target.frame)
  }

  prove every target in targets {
    not one.has_key_on_the_way(target.frame, frame)
      or box_on(one, target.frame) == box_on(other, target.frame)
  } by {
    if one.has_key_on_the_way(target.frame, frame) { box_stays(one, other, frame, target.frame) }
  }
}

spec fn are_the_misses(misses: [Int], targets: [Target], path: Track<KeyRect>) -> Bool {
  misses.size == targets.size
    and (every at, target in targets { target.is_measured_by(misses[at], path) })
}

pub spec fn Target.is_met_by(self, path: Track<KeyRect>) -> Bool {
  box = box_on(path, @frame)
  box.encloses(@needed) and box.is_within(@slack, @ideal)
}

spec fn Target.is_settled_by(self, path: Track<KeyRect>) -> Bool {
  any key in path.keys { key.frame == @frame and key.value == @ideal }
}

// What `fit` needs of a measure of how far a path misses. At 0 the target is met, and above 0 it
// has no keyframe of its own yet, so that setting one makes headway.
spec fn Target.is_measured_by(self, miss: Int, path: Track<KeyRect>) -> Bool {
  if miss <= 0 { @is_met_by(path) } else { not @is_settled_by(path) }
}

// How far the path is from the ideal, or 0 if it meets the target.
fn Target.miss(self, path: Track<KeyRect>) -> Int {
  claim @is_measured_by(result, path)

  box = box_on(path, @frame)
  gap = distance(box, @ideal)
  if gap > @slack or not box.encloses(@needed) { gap } else { 0 }
}

// The position of the first of the greatest, unless they're all 0.
fn worst(misses: [Int]) -> Size? {
  greatest = try misses.max()
  if greatest > 0 { misses.find(greatest) } else { none }
}

fn distance(a: Rect, b: Rect) -> Int {
  across = max((a.left - b.left).abs(), (a.right - b.right).abs())
  down = max((a.top - b.top).abs(), (a.bottom - b.bottom).abs())
  max(across, down)
}
