// The size of the video that an export is for. The mock screen stands for the whole of it.
import ./recording { screen }
import ./rect { KeyRect, Pixel, Rect }

pub const min_width = 320
pub const max_width = 3840
pub const min_height = 180
pub const max_height = 2160

pub type Width = Int where min_width <= it <= max_width
pub type Height = Int where min_height <= it <= max_height
pub data Video { width: Width, height: Height }

pub const unscaled = Video { width: screen.width(), height: screen.height() }

// An edge that falls between two pixels is rounded outward. Rounding it to the nearer one could
// bare a sliver of a field, or leave a thin box with no width, which FFmpeg takes as the video's.
pub fn Video.scale(self, box: KeyRect) -> Rect {
  claim @is_scaled(box, result)
  claim not result.is_empty()
  claim every pixel: Pixel { result.has(pixel) == @overlaps(pixel, box) }
  claim if (@width, @height) == (960, 540) { result == box }
  claim never panics

  Rect {
    left: (box.left * @width).floor_div(screen.width()),
    top: (box.top * @height).floor_div(screen.height()),
    right: (box.right * @width).ceil_div(screen.width()),
    bottom: (box.bottom * @height).ceil_div(screen.height()),
  }
}

// Each edge is in its exact place, or less than a pixel outside that.
spec fn Video.is_scaled(self, box: Rect, scaled: Rect) -> Bool {
  0 <= box.left * @width - scaled.left * 960 < 960
    and 0 <= box.top * @height - scaled.top * 540 < 540
    and 0 <= scaled.right * 960 - box.right * @width < 960
    and 0 <= scaled.bottom * 540 - box.bottom * @height < 540
}

// A pixel of the video shows some part of a box on the screen, however small.
pub spec fn Video.overlaps(self, pixel: Pixel, box: Rect) -> Bool {
  box.left * @width < (pixel.x + 1) * 960
    and pixel.x * 960 < box.right * @width
    and box.top * @height < (pixel.y + 1) * 540
    and pixel.y * 540 < box.bottom * @height
}
