test "across and down are scaled separately, on the screen or off it" {
  video = Video { width: 1440, height: 900 }
  expect video.scale(Rect(300, 150, 120, 30)) == Rect(450, 250, 180, 50)
  expect video.scale(Rect(-30, -15, 120, 30)) == Rect(-45, -25, 180, 50)
  expect video.scale(Rect(-300, 600, 120, 30)) == Rect(-450, 1000, 180, 50)
}

test "an edge between two pixels goes outward, on either side of 0" {
  video = Video { width: 1280, height: 720 }

  // These run from 2⅔ to 5⅓, and from −5⅓ to −2⅔.
  expect video.scale(Rect(2, 2, 2, 2)) == Rect(2, 2, 4, 4)
  expect video.scale(Rect(-4, -4, 2, 2)) == Rect(-6, -6, 4, 4)
}

test "a box of one pixel still has one on the smallest video" {
  at = each(3, 4, 5)
  expect Video { width: 320, height: 180 }.scale(Rect(at, at, 1, 1)) == Rect(1, 1, 1, 1)
}

test "the largest box is scaled for the largest video" {
  expect Video { width: 3840, height: 2160 }.scale(Rect(-100_000, -100_000, 200_000, 200_000))
    == Rect(-400_000, -400_000, 800_000, 800_000)
}
