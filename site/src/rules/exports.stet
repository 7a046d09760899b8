// Writes the masks and their frame ranges, for a video editor or a script.
import json { Json }
import ./audit { judge_all, leaks_in_order }
import ./holds { holds }
import ./mask { Mask }
import ./project { Project }
import ./recording { screen }
import ./rect { Rect }
import ./span { Span, frames_a_second }

pub table Format | title: Str | file_name: Str | summary: Str {
  json           | "JSON"     | "masks.json"   | "Each mask's frames, keyframes and exact boxes, and any leaks that are left."
  csv            | "CSV"      | "masks.csv"    | "A row for each run of frames on which a mask stands still."
  ffmpeg         | "FFmpeg"   | "masks.txt"    | "A video filter that draws each box in black on its frames."
}

pub fn Format.write(self, project: Project) -> Text {
  match self {
    :json => json.pretty(json.encode(report(project)))
    :csv => csv_rows(project.masks)
    :ffmpeg => ffmpeg_filter(project.masks)
  }
}

data Place { x: Int, y: Int, width: Int, height: Int }
data KeyframeEntry { frame: Int, box: Place }
data HoldEntry { frames: Span, box: Place }
data MaskEntry { name: Text, frames: Span, keyframes: List<KeyframeEntry>, holds: List<HoldEntry> }
data LeakEntry { field: Text, frames: Span }

data Report {
  recording: Text,
  width: Int = screen.width(),
  height: Int = screen.height(),
  frame_rate: Int = frames_a_second,
  frames: Span,
  leaks: List<LeakEntry>,
  masks: List<MaskEntry>,
}

Report is Json

fn report(project: Project) -> Report {
  recording = project.recording
  leaks = leaks_in_order(judge_all(recording, project.masks))
  Report {
    recording: recording.title,
    frames: recording.whole(),
    leaks: leaks.map(leak => LeakEntry { field: recording.label(leak.field), frames: leak.span }),
    masks: project.masks.map(mask_entry),
  }
}

fn mask_entry(mask: Mask) -> MaskEntry {
  MaskEntry {
    name: mask.name,
    frames: mask.span,
    keyframes: mask.path.keys.map(key => KeyframeEntry { frame: key.frame, box: place(key.value) }),
    holds: holds(mask).map(hold => HoldEntry { frames: hold.span, box: place(hold.box) }),
  }
}

fn place(box: Rect) -> Place {
  Place { x: box.left, y: box.top, width: box.width(), height: box.height() }
}

fn csv_rows(masks: [Mask]) -> Text {
  var text = "mask,first_frame,last_frame,x,y,width,height\n"
  for mask in masks {
    name = mask.name.replace(`"`, `""`)
    for hold in holds(mask) {
      Place { x, y, width, height } = place(hold.box)
      text.add("\"{name}\",{hold.span.first},{hold.span.last},{x},{y},{width},{height}\n")
    }
  }

  text
}

fn ffmpeg_filter(masks: [Mask]) -> Text {
  filters = masks.flat_map(holds).map(hold => {
    Place { x, y, width, height } = place(hold.box)
    frames = "between(n,{hold.span.first},{hold.span.last})"
    "drawbox=x={x}:y={y}:w={width}:h={height}:c=black:t=fill:enable='{frames}'"
  })

  // A filter can't be empty, and "null" is the one that does nothing.
  if filters.is_empty() { "null\n" } else { filters.join(",\n") + "\n" }
}
