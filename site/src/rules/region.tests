type Small = Int where 0 <= it <= 6
data SmallRect { x: Small, y: Small, width: Small, height: Small }

fn SmallRect.rect(self) -> Rect { Rect(@x, @y, @width, @height) }

test "a hole that's one pixel short leaves a sliver" {
  expect without(Rect(10, 10, 50, 20), [Rect(0, 0, 59, 99)]) == [Rect(59, 10, 1, 20)]
}

test "two holes that meet leave no seam" {
  expect without(Rect(0, 0, 10, 10), [Rect(0, 0, 5, 10), Rect(5, 0, 5, 10)]).is_empty()
}

expect bounds([Rect(0, 5, 2, 2), Rect(8, 1, 1, 1)]) == Rect(0, 1, 9, 6)

test "the area counts each pixel once" (whole: SmallRect, holes: List<SmallRect>) {
  var count = 0
  for x in 0..12 {
    for y in 0..12 {
      pixel = Pixel { x, y }
      if whole.rect().has(pixel) and not holes.any(hole => hole.rect().has(pixel)) { count += 1 }
    }
  }

  expect area(without(whole.rect(), holes.map(hole => hole.rect()))) == count
}
