import codec
import csv
import sha256
import ../samples/samples { Sample }
import ./mask { mask_boxes }
import ./scenes { Scene, frames, pin_box, recording_of, still_mask, window_at }

fn example() -> Project {
  var mask = Mask { ..still_mask(pin_box, frames(1, 11)), name: `The "PIN", hidden` }
  mask.path.set(5, pin_box)
  mask.path.set(7, pin_box.padded(2))
  Project(recording_of([window_at(0, 0)]), [mask])
}

test "CSV has a row for each box" {
  expect Format.csv.write(example()).lines() == [
    "mask,first_frame,last_frame,x,y,width,height",
    `"The ""PIN"", hidden",1,5,112,44,48,24`,
    `"The ""PIN"", hidden",6,6,111,43,50,26`,
    `"The ""PIN"", hidden",7,11,110,42,52,28`,
  ]
}

test "a name that looks like a formula goes into the CSV as it is" {
  var project = example()
  project.change_mask(1, mask => mask.name = "=1+1")
  expect Format.csv.write(project).lines()[1] == `"=1+1",1,5,112,44,48,24`
}

test "the FFmpeg filter draws each box on its frames" {
  expect Format.ffmpeg.write(example()).lines() == [
    "drawbox=x=112:y=44:w=48:h=24:c=black:t=fill:enable='between(n,1,5)',",
    "drawbox=x=111:y=43:w=50:h=26:c=black:t=fill:enable='between(n,6,6)',",
    "drawbox=x=110:y=42:w=52:h=28:c=black:t=fill:enable='between(n,7,11)'",
  ]
  expect Format.ffmpeg.write(Project(example().recording, [])) == "null\n"
}

test "JSON has the ranges, keyframes and leaks, but no private value" {
  text = Format.json.write(example())
  read_back = json.decode<Report>(text)
  (mask, last_box) = (read_back.masks[0], Place { x: 110, y: 42, width: 52, height: 28 })
  expect read_back.leaks == [LeakEntry { field: "PIN", frames: frames(0, 0) }]
  expect mask.frames == frames(1, 11)
  expect mask.keyframes.last() == KeyframeEntry { frame: 7, box: last_box }
  expect mask.holds.last() == HoldEntry { frames: frames(7, 11), box: last_box }
  expect text.contains(`"width": 960`) and not text.contains("1234")
}

// The first frame, last frame, x, y, width and height of each box in a file.
fn read_boxes(format: Format, text: Str) -> List<List<Int>> {
  match format {
    :json => json.decode<Report>(text).masks.flat_map(mask => mask.holds).map(hold => {
      (span, box) = (hold.frames, hold.box)
      numbers: List<Int> = [span.first, span.last, box.x, box.y, box.width, box.height]
      numbers
    })
    :csv => csv.rows(text, ',')[1..].map(cells => cells[1..].filter_map(cell => cell.to_int()))
    :ffmpeg => text.lines().map(line => {
      words = line.replace("=", ",").replace(":", ",").replace(")", ",").split(',').list()
      numbers = words.filter_map(word => word.to_int())
      numbers[4..] + numbers[..4]
    })
  }
}

test "each export, read back, has every mask's box on every frame" (scene: Scene, name: Text) {
  masks = scene.all_masks().map(mask => Mask { ..mask, name })
  for format in Format.all {
    rows = read_boxes(format, format.write(Project(scene.recording(), masks)))
    expect rows.all(row => 0 <= row[0] <= row[1] <= 11 and row[4] > 0 and row[5] > 0)
    for frame in 0..12 {
      drawn = rows.filter(row => row[0] <= frame <= row[1])
      expect drawn.map(row => Rect(row[2], row[3], row[4], row[5])) == mask_boxes(masks, frame)
    }
  }
}

test "no export depends on a private value's letters" {
  var other = example()
  other.change_window(1, window => window.rows[0].value = "WXYZ")
  for format in Format.all { expect format.write(other) == format.write(example()) }
}

// The digests are of the files as they were before a size could be chosen.
test "at 960 by 540, each file is byte for byte what it was" {
  project = Sample.refund.project()
  expect Format.all.map(format => codec.hex(sha256.sha256(format.write(project)))) == [
    "12231b28ac1f47b5c52f432d928a81d4a85d61324ca1515a144421a104a92777",
    "6c6d61dfc518530d91ea78d7526f2e1098e8fb46300565f7a6c82d1f753ce62a",
    "56c8f43efe2ca3416d457ebc6cdb95a6f9293ba5312037fe2c48ed811fa1f90d",
  ]
}
