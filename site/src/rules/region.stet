// A region is any set of pixels, kept as a list of rectangles that don't overlap.
import ./rect { Pixel, Rect }

pub spec fn has(pieces: [Rect], pixel: Pixel) -> Bool {
  any piece in pieces { piece.has(pixel) }
}

// What's left of `whole` once every hole has been cut out of it.
pub fn without(whole: Rect, holes: [Rect]) -> List<Rect> {
  claim every pixel: Pixel {
    has(result, pixel) == (whole.has(pixel) and not has(holes, pixel))
  }

  claim every piece in result { not piece.is_empty() }
  claim every piece in result { whole.encloses(piece) }

  if whole.is_empty() { return [] }
  var pieces: List<Rect> = [whole]
  for hole in holes {
    if not whole.overlap(hole).is_empty() { pieces = cut_each(pieces, hole) }
  }

  pieces
}

fn cut_each(pieces: [Rect], hole: Rect) -> List<Rect> {
  claim every pixel: Pixel {
    has(result, pixel) == (has(pieces, pixel) and not hole.has(pixel))
  }

  claim every piece in result { not piece.is_empty() }
  claim every strip in result { pieces.any(piece => piece.encloses(strip)) }

  var rest = List<Rect>()
  for piece in pieces { rest.append(cut(piece, hole)) }
  rest
}

// A hole leaves at most four strips: above it, below it, and on each side.
fn cut(piece: Rect, hole: Rect) -> List<Rect> {
  claim every pixel: Pixel {
    has(result, pixel) == (piece.has(pixel) and not hole.has(pixel))
  }

  claim every strip in result { not strip.is_empty() and piece.encloses(strip) }

  gap = piece.overlap(hole)
  var strips = List<Rect>()
  if gap.is_empty() {
    add(edit strips, piece)
  } else {
    add(edit strips, Rect { ..piece, bottom: gap.top })
    add(edit strips, Rect { ..piece, top: gap.bottom })
    add(edit strips, Rect { ..gap, left: piece.left, right: gap.left })
    add(edit strips, Rect { ..gap, left: gap.right, right: piece.right })
  }

  strips
}

fn add(edit pieces: List<Rect>, piece: Rect) {
  claim every pixel: Pixel {
    has(pieces, pixel) == (has(old pieces, pixel) or piece.has(pixel))
  }

  if not piece.is_empty() { pieces.push(piece) }
}

// The smallest rectangle round a region, or none if the region is empty.
pub fn bounds(pieces: [Rect]) -> Rect? {
  claim (result is none) == pieces.is_empty()
  claim if result is some(box) {
    every piece in pieces { box.encloses(piece) }
  }

  claim every outer: Rect {
    if result is some(box) and pieces.all(piece => outer.encloses(piece)) { outer.encloses(box) }
  }

  var box = try pieces.first()
  for piece in pieces { box = box.joined(piece) }
  box
}

pub fn area(pieces: [Rect]) -> Int { pieces.sum(piece => piece.area()) }
