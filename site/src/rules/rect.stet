// Rectangles of whole pixels. No rule uses a fraction, so no sliver is lost to rounding.

pub data Pixel { x: Int, y: Int }

// A rectangle has its left column and its top row, and stops just before `right` and `bottom`.
pub data Rect { left: Int, top: Int, right: Int, bottom: Int }

// What a keyframe may hold. The limit is far beyond the screen, and keeps blends from overflowing.
const reach = 100_000
pub type Offset = Int where -reach <= it <= reach

// A mask's box has at least one pixel. The audit takes an empty box to hide nothing, but FFmpeg
// takes a width or a height of 0 to mean the whole video's.
pub type KeyRect = Rect
  where -reach <= it.left < it.right <= reach and -reach <= it.top < it.bottom <= reach

pub fn Rect.new(x: Int, y: Int, width: Int, height: Int) -> Rect {
  Rect { left: x, top: y, right: x + width, bottom: y + height }
}

pub fn Rect.width(self) -> Int { @right - @left }
pub fn Rect.height(self) -> Int { @bottom - @top }
pub fn Rect.is_empty(self) -> Bool { @right <= @left or @bottom <= @top }

pub fn Rect.area(self) -> Int {
  if @is_empty() { 0 } else { @width() * @height() }
}

pub fn Rect.corner(self) -> Pixel { Pixel { x: @left, y: @top } }
pub fn Rect.middle(self) -> Pixel { Pixel { x: (@left + @right) / 2, y: (@top + @bottom) / 2 } }

pub fn Rect.has(self, pixel: Pixel) -> Bool {
  @left <= pixel.x < @right and @top <= pixel.y < @bottom
}

pub fn Rect.encloses(self, inner: Rect) -> Bool {
  claim every pixel: Pixel {
    if result and inner.has(pixel) { @has(pixel) }
  }

  @left <= inner.left and @top <= inner.top and inner.right <= @right and inner.bottom <= @bottom
}

// No edge sticks out of `outer` by more than `gap` pixels.
pub spec fn Rect.is_within(self, gap: Int, outer: Rect) -> Bool {
  max(outer.left - @left, @right - outer.right) <= gap
    and max(outer.top - @top, @bottom - outer.bottom) <= gap
}

// The part that two rectangles share, which may be empty.
pub fn Rect.overlap(self, other: Rect) -> Rect {
  claim every pixel: Pixel { result.has(pixel) == (@has(pixel) and other.has(pixel)) }

  Rect {
    left: max(@left, other.left),
    top: max(@top, other.top),
    right: min(@right, other.right),
    bottom: min(@bottom, other.bottom),
  }
}

// The smallest rectangle that encloses both.
pub fn Rect.joined(self, other: Rect) -> Rect {
  claim result.encloses(self) and result.encloses(other)

  Rect {
    left: min(@left, other.left),
    top: min(@top, other.top),
    right: max(@right, other.right),
    bottom: max(@bottom, other.bottom),
  }
}

pub fn Rect.moved(self, across: Int, down: Int) -> Rect {
  Rect(@left + across, @top + down, @width(), @height())
}

pub fn Rect.padded(self, margin: Int) -> Rect {
  Rect {
    left: @left - margin,
    top: @top - margin,
    right: @right + margin,
    bottom: @bottom + margin,
  }
}
