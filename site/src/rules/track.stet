// Keyframes. A track says which two a frame lies between, and its owner blends their values.
import json { Json }
import ./span { Frame }

pub data Keyframe<T> { frame: Frame, value: T }

pub type Track<T> { pub readonly keys: List<Keyframe<T>> }
  claim @keys.size > 0
  // allow(slow-guard): A recording has up to 1,800 frames, with one keyframe each at most.
  claim every later in 0..@keys.size {
    every earlier in 0..later { @keys[earlier].frame < @keys[later].frame }
  }

pub Track<T: Json> is Json

pub fn Track.new<T>(frame: Frame, take value: T) -> Track<T> {
  Track { keys: [Keyframe { frame, value }] }
}

pub fn Track.frames(self) -> List<Frame> { @keys.map(key => key.frame) }

pub fn Track.has_key(self, frame: Int) -> Bool {
  claim result == @keys.any(key => key.frame == frame)

  @keys[@around(frame).0].frame == frame
}

// The frames of the nearest other keyframes on each side of a frame, or numbers that are beyond any
// frame. A keyframe on that frame bears only on those between the two.
pub fn Track.neighbors(self, frame: Int) -> (Int, Int) {
  claim every other: Size {
    result.0 < other < result.1 or @has_key_on_the_way(other, frame)
  }

  earlier = @keys.partition_point(key => key.frame < frame)
  later = @keys.partition_point(key => key.frame <= frame)
  (
    if earlier > 0 { Int(@keys[earlier - 1].frame) } else { -1 },
    if later < @keys.size { Int(@keys[later].frame) } else { Int.max_value() },
  )
}

// The positions of the keyframes on each side of a frame. They're the same on a keyframe, and also
// before the first and after the last, where a track stands still.
pub fn Track.around(self, frame: Int) -> (Size, Size) {
  claim result.0 <= result.1 < @keys.size
  claim result.0 == result.1 or @keys[result.0].frame < frame < @keys[result.1].frame
  claim result.1 <= result.0 + 1
  claim if result.0 == result.1 {
    @keys[result.0].frame == frame.clamp(@keys[0].frame, @keys[@keys.size - 1].frame)
  }

  claim never panics
  claim terminates

  passed = @keys.partition_point(key => key.frame <= frame)
  if passed == 0 { return (0, 0) }
  before = passed - 1
  is_still = @keys[before].frame == frame or before + 1 == @keys.size
  (before, if is_still { before } else { before + 1 })
}

// Adds a keyframe, or replaces the one that's on that frame.
pub fn Track.set(edit self, frame: Frame, take value: T) {
  claim any key in @keys { key.frame == frame and identical(key.value, old value) }
  claim @differs_only_on(frame, old self)

  at = @keys.find_where(key => key.frame >= frame) else @keys.size
  if at < @keys.size and @keys[at].frame == frame {
    @keys[at].value = value
  } else {
    @keys.insert(at, Keyframe { frame, value })
  }
}

// Removes the keyframe on a frame, unless it's the only one.
pub fn Track.remove(edit self, frame: Int) {
  claim if old @keys.size == 1 { identical(self, old self) } else { not @has_key(frame) }
  claim @differs_only_on(frame, old self)

  at = @keys.find_where(key => key.frame == frame) else return
  if @keys.size > 1 { _ = @keys.remove(at) }
}

// Drops the keyframes after a frame. If that's all of them, the first is moved to that frame.
pub fn Track.up_to<T: Copy>(self, last: Frame) -> Track<T> {
  kept = @keys.filter(key => key.frame <= last)
  if kept.is_empty() { Track(last, @keys[0].value) } else { Track { keys: kept } }
}

// It has a keyframe on `from`, or between there and `to`.
pub spec fn Track.has_key_on_the_way(self, from: Int, to: Int) -> Bool {
  any key in @keys { from <= key.frame < to or to < key.frame <= from }
}

pub spec fn Track.holds(self, key: Keyframe<T>) -> Bool {
  any held in @keys { identical(held, key) }
}

pub spec fn Track.differs_only_on(self, frame: Int, other: Track<T>) -> Bool {
  (every key in @keys { key.frame == frame or other.holds(key) })
    and (every key in other.keys { key.frame == frame or @holds(key) })
}
