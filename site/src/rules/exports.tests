import codec
import csv
import sha256
import ../samples/samples { Sample }
import ./mask { mask_boxes }
import ./scenes { Scene, frames, pin_box, recording_of, still_mask, window_at }

fn example() -> Project {
  var mask = Mask { ..still_mask(pin_box, frames(1, 11)), name: `The "PIN", hidden` }
  mask.path.set(5, pin_box)
  mask.path.set(7, pin_box.padded(2))
  Project(recording_of([window_at(0, 0)]), [mask])
}

test "CSV has a row for each box" {
  expect Format.csv.write(example(), unscaled).lines() == [
    "mask,first_frame,last_frame,x,y,width,height",
    `"The ""PIN"", hidden",1,5,112,44,48,24`,
    `"The ""PIN"", hidden",6,6,111,43,50,26`,
    `"The ""PIN"", hidden",7,11,110,42,52,28`,
  ]
}

test "a name that looks like a formula goes into the CSV as it is" {
  var project = example()
  project.change_mask(1, mask => mask.name = "=1+1")
  expect Format.csv.write(project, unscaled).lines()[1] == `"=1+1",1,5,112,44,48,24`
}

test "the FFmpeg filter draws each box on its frames" {
  expect Format.ffmpeg.write(example(), unscaled).lines() == [
    "drawbox=x=112:y=44:w=48:h=24:c=black:t=fill:enable='between(n,1,5)',",
    "drawbox=x=111:y=43:w=50:h=26:c=black:t=fill:enable='between(n,6,6)',",
    "drawbox=x=110:y=42:w=52:h=28:c=black:t=fill:enable='between(n,7,11)'",
  ]
  expect Format.ffmpeg.write(Project(example().recording, []), unscaled) == "null\n"
}

test "JSON has the ranges, keyframes and leaks, but no private value" {
  text = Format.json.write(example(), unscaled)
  read_back = json.decode<Report>(text)
  (mask, last_box) = (read_back.masks[0], Place { x: 110, y: 42, width: 52, height: 28 })
  expect read_back.leaks == [LeakEntry { field: "PIN", frames: frames(0, 0) }]
  expect mask.frames == frames(1, 11)
  expect mask.keyframes.last() == KeyframeEntry { frame: 7, box: last_box }
  expect mask.holds.last() == HoldEntry { frames: frames(7, 11), box: last_box }
  expect text.contains(`"width": 960`) and not text.contains("1234")
}

// The first frame, last frame, x, y, width and height of each box in a file.
fn read_boxes(format: Format, text: Str) -> List<List<Int>> {
  match format {
    :json => json.decode<Report>(text).masks.flat_map(mask => mask.holds).map(hold => {
      (span, box) = (hold.frames, hold.box)
      numbers: List<Int> = [span.first, span.last, box.x, box.y, box.width, box.height]
      numbers
    })
    :csv => csv.rows(text, ',')[1..].map(cells => cells[1..].filter_map(cell => cell.to_int()))
    :ffmpeg => text.lines().map(line => {
      words = line.replace("=", ",").replace(":", ",").replace(")", ",").split(',').list()
      numbers = words.filter_map(word => word.to_int())
      numbers[4..] + numbers[..4]
    })
  }
}

test "each export, read back, has every mask's box on every frame" (scene: Scene, name: Text) {
  masks = scene.all_masks().map(mask => Mask { ..mask, name })
  for format in Format.all {
    rows = read_boxes(format, format.write(Project(scene.recording(), masks), unscaled))
    expect rows.all(row => 0 <= row[0] <= row[1] <= 11 and row[4] > 0 and row[5] > 0)
    for frame in 0..12 {
      drawn = rows.filter(row => row[0] <= frame <= row[1])
      expect drawn.map(row => Rect(row[2], row[3], row[4], row[5])) == mask_boxes(masks, frame)
    }
  }
}

// How far each edge of a row's box is outside its exact place, in the video's pixels.
fn margins(row: [Int], box: Rect, video: Video) -> [F64; 4] {
  [
    F64(box.left * video.width) / 960.0 - F64(row[2]),
    F64(box.top * video.height) / 540.0 - F64(row[3]),
    F64(row[2] + row[4]) - F64(box.right * video.width) / 960.0,
    F64(row[3] + row[5]) - F64(box.bottom * video.height) / 540.0,
  ]
}

test "at any size, the formats agree, and no edge is inside its place or a pixel outside it" (
  scene: Scene,
  video: Video,
) {
  project = Project(scene.recording(), scene.all_masks())
  rows = read_boxes(:json, Format.json.write(project, video))
  for format in Format.all {
    expect read_boxes(format, format.write(project, video)) == rows
  }

  originals = read_boxes(:csv, Format.csv.write(project, unscaled))
  expect rows.size == originals.size
  for at, original in originals {
    expect rows[at][..2] == original[..2]
    box = Rect(original[2], original[3], original[4], original[5])
    expect margins(rows[at], box, video).all(margin => 0.0 <= margin < 1.0)
  }
}

test "rows keep their frames, even if a small video gives them the same box" {
  var mask = still_mask(Rect(31, 31, 1, 1), frames(0, 11))
  mask.path.set(1, Rect(32, 32, 1, 1))
  project = Project(recording_of([]), [mask])
  expect Format.csv.write(project, Video { width: 320, height: 180 }).lines()[1..]
    == [`"Mask 1",0,0,10,10,1,1`, `"Mask 1",1,11,10,10,1,1`]
}

test "JSON has the video's size and scaled keyframes, and the rest as it was" {
  project = Sample.refund.project()
  original = json.decode<Report>(Format.json.write(project, unscaled))
  large = json.decode<Report>(Format.json.write(project, Video { width: 3840, height: 2160 }))
  expect (large.width, large.height, large.frame_rate) == (3840, 2160, 30)
  expect large.frames == frames(0, 299)
  expect large.leaks.size == 5 and large.leaks == original.leaks
  expect large.masks.map(mask => (mask.name, mask.frames))
    == original.masks.map(mask => (mask.name, mask.frames))

  email = large.masks.first_where(mask => mask.name == "Email mask") else panic("no Email mask")
  expect email.keyframes == [
    KeyframeEntry { frame: 40, box: Place { x: 620, y: 1396, width: 808, height: 120 } },
    KeyframeEntry { frame: 85, box: Place { x: 620, y: 820, width: 808, height: 120 } },
  ]
}

test "a file's name ends with any size but 960 by 540" {
  expect Format.csv.file_name([], unscaled) == "masks.csv"
  expect Format.json.file_name([], Video { width: 960, height: 541 }) == "masks-960x541.json"
  expect Format.ffmpeg.file_name([], Video { width: 961, height: 540 }) == "masks-961x540.txt"
}

test "no export depends on a private value's letters" {
  var other = example()
  other.change_window(1, window => window.rows[0].value = "WXYZ")
  for format in Format.all {
    expect format.write(other, unscaled) == format.write(example(), unscaled)
  }
}

// The digests are of the files as they were before a size could be chosen.
test "at 960 by 540, each file is byte for byte what it was" {
  project = Sample.refund.project()
  expect Format.all.map(format => codec.hex(sha256.sha256(format.write(project, unscaled)))) == [
    "12231b28ac1f47b5c52f432d928a81d4a85d61324ca1515a144421a104a92777",
    "6c6d61dfc518530d91ea78d7526f2e1098e8fb46300565f7a6c82d1f753ce62a",
    "56c8f43efe2ca3416d457ebc6cdb95a6f9293ba5312037fe2c48ed811fa1f90d",
  ]
}
