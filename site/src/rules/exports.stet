// Writes the masks and their frame ranges, for a video editor or a script.
import json { Json }
import ./audit { Leak, are_the_leaks, judge_all, leaks_in_order, the_list_is_exact }
import ./holds { holds }
import ./mask { Mask }
import ./names { FieldNames }
import ./project { Project }
import ./rect { KeyRect, Pixel, Rect }
import ./span { Span, frames_a_second }
import ./video { Video, unscaled }

pub table Format | title: Str | extension: Str | summary: Str {
  json           | "JSON"     | "json"         | "Each mask's frames, keyframes and exact boxes, and any leaks that are left."
  csv            | "CSV"      | "csv"          | "A row for each run of frames on which a mask stands still."
  ffmpeg         | "FFmpeg"   | "txt"          | "A video filter that draws each box in black on its frames."
}

// A CSV or a filter has nowhere but its name to say that it leaks, or what size it's for.
pub fn Format.file_name(self, leaks: [Leak], video: Video) -> Text {
  warning = if leaks.is_empty() { "" } else { "-leaking" }
  size = if video == unscaled { "" } else { "-{video.width}x{video.height}" }
  "masks{warning}{size}.{@extension}"
}

pub fn Format.write(self, project: Project, video: Video) -> Text {
  // Each file has every mask, and nothing else that would be drawn.
  claim match self {
    :json => any written: Report {
      json.means(result, written) and written.describes(project, video)
    }
    :csv => any entries: List<MaskEntry> {
      result == csv_text(entries) and describe(entries, project.masks, video)
    }
    :ffmpeg => any entries: List<MaskEntry> {
      result == ffmpeg_text(entries) and describe(entries, project.masks, video)
    }
  }

  match self {
    :json => json.pretty(json.encode(report(project, video)))
    :csv => csv_rows(project.masks.map(mask => mask_entry(mask, video)))
    :ffmpeg => ffmpeg_filter(project.masks.map(mask => mask_entry(mask, video)))
  }
}

data Place { x: Int, y: Int, width: Int, height: Int }
data KeyframeEntry { frame: Int, box: Place }
data HoldEntry { frames: Span, box: Place }
data MaskEntry { name: Text, frames: Span, keyframes: List<KeyframeEntry>, holds: List<HoldEntry> }
data LeakEntry { field: Text, frames: Span }

data Report {
  recording: Text,
  width: Int,
  height: Int,
  frame_rate: Int = frames_a_second,
  frames: Span,
  leaks: List<LeakEntry>,
  masks: List<MaskEntry>,
}

Report is Json

fn report(project: Project, video: Video) -> Report {
  claim result.describes(project, video)

  recording = project.recording
  leaks = leaks_in_order(judge_all(recording, project.masks))
  names = FieldNames(recording)
  proof the_list_is_exact(recording, project.masks)
  Report {
    recording: recording.title,
    width: video.width,
    height: video.height,
    frames: recording.whole(),
    leaks: leaks.map(leak => LeakEntry { field: names.of(leak.field), frames: leak.span }),
    masks: project.masks.map(mask => mask_entry(mask, video)),
  }
}

fn mask_entry(mask: Mask, video: Video) -> MaskEntry {
  claim result.describes(mask, video)

  MaskEntry {
    name: mask.name,
    frames: mask.span,
    keyframes: mask.path.keys.map(key => KeyframeEntry {
      frame: key.frame,
      box: place(key.value, video),
    }),
    holds: hold_entries(mask, video),
  }
}

fn hold_entries(mask: Mask, video: Video) -> List<HoldEntry> {
  claim is_drawn_as(mask, result, video)

  holds(mask).map(hold => HoldEntry { frames: hold.span, box: place(hold.box, video) })
}

fn place(box: KeyRect, video: Video) -> Place {
  claim result.matches(video.scale(box)) and result.width > 0 and result.height > 0

  scaled = video.scale(box)
  Place { x: scaled.left, y: scaled.top, width: scaled.width(), height: scaled.height() }
}

fn csv_rows(masks: [MaskEntry]) -> Text {
  claim result == csv_text(masks)

  var text = "mask,first_frame,last_frame,x,y,width,height\n"
  for mask in masks {
    name = mask.name.replace(`"`, `""`)
    for hold in mask.holds {
      Place { x, y, width, height } = hold.box
      text.add("\"{name}\",{hold.frames.first},{hold.frames.last},{x},{y},{width},{height}\n")
    }
  }

  text
}

fn ffmpeg_filter(masks: [MaskEntry]) -> Text {
  claim result == ffmpeg_text(masks)

  filters = masks.flat_map(mask => mask.holds).map(hold => {
    Place { x, y, width, height } = hold.box
    frames = "between(n,{hold.frames.first},{hold.frames.last})"
    "drawbox=x={x}:y={y}:w={width}:h={height}:c=black:t=fill:enable='{frames}'"
  })

  // A filter can't be empty, and "null" is the one that does nothing.
  if filters.is_empty() { "null\n" } else { filters.join(",\n") + "\n" }
}

// The rest of this file says what an export has to hold, for the claims above.

spec fn Report.describes(self, project: Project, video: Video) -> Bool {
  (recording, masks) = (project.recording, project.masks)
  has_the_leaks = any leaks: List<Leak> {
    are_the_leaks(leaks, recording, masks)
      and @leaks.size == leaks.size
      and (every i, leak in leaks {
        @leaks[i].frames == leak.span and @leaks[i].field == FieldNames(recording).of(leak.field)
      })
  }

  // A reader places the boxes and times the frames by these.
  is_same_video = (@width, @height, @frame_rate) == (video.width, video.height, 30)
    and @recording == recording.title
    and @frames == recording.whole()

  is_same_video and has_the_leaks and describe(@masks, masks, video)
}

spec fn describe(entries: [MaskEntry], masks: [Mask], video: Video) -> Bool {
  entries.size == masks.size and (every i, mask in masks { entries[i].describes(mask, video) })
}

spec fn MaskEntry.describes(self, mask: Mask, video: Video) -> Bool {
  @name == mask.name
    and @frames == mask.span
    and is_drawn_as(mask, @holds, video)
    and @keyframes.size == mask.path.keys.size
    and (every i, key in mask.path.keys {
      @keyframes[i].frame == key.frame and @keyframes[i].box.matches(video.scale(key.value))
    })
}

// Whoever fills these boxes on their frames hides just the pixels of the video that show some part
// of what the audit took as masked.
spec fn is_drawn_as(mask: Mask, stills: [HoldEntry], video: Video) -> Bool {
  is_same_cover = every frame: Int {
    every pixel: Pixel {
      (mask.span.has(frame) and video.overlaps(pixel, mask.box_at(frame)))
        == (any still in stills { still.frames.has(frame) and still.box.has(pixel) })
    }
  }

  // The rows are the mask's own at any size, and so are the same in every format.
  are_its_holds = stills.size == holds(mask).size
    and (every i, hold in holds(mask) {
      stills[i].frames == hold.span and stills[i].box.matches(video.scale(hold.box))
    })

  is_same_cover
    and are_its_holds
    and (every still in stills { still.box.width > 0 and still.box.height > 0 })
}

spec fn Place.has(self, pixel: Pixel) -> Bool {
  @x <= pixel.x < @x + @width and @y <= pixel.y < @y + @height
}

spec fn Place.matches(self, box: Rect) -> Bool {
  @x == box.left and @y == box.top and @x + @width == box.right and @y + @height == box.bottom
}

spec fn csv_text(masks: [MaskEntry]) -> [u8] {
  rows =
    masks.flat_map(mask => mask.holds.flat_map(hold => csv_row(mask.name.replace(`"`, `""`), hold)))
  "mask,first_frame,last_frame,x,y,width,height\n".bytes + rows
}

spec fn csv_row(name: Str, hold: HoldEntry) -> [u8] {
  (frames, box) = (hold.frames, hold.box)
  "\"{name}\",{frames.first},{frames.last},{box.x},{box.y},{box.width},{box.height}\n"
}

spec fn ffmpeg_text(masks: [MaskEntry]) -> [u8] {
  stills = masks.flat_map(mask => mask.holds)
  if stills.is_empty() { "null\n" } else { stills.map(drawbox).join(",\n") + "\n" }
}

spec fn drawbox(hold: HoldEntry) -> Text {
  (frames, box) = (hold.frames, hold.box)
  "drawbox=x={box.x}:y={box.y}:w={box.width}:h={box.height}:c=black:t=fill"
    + ":enable='between(n,{frames.first},{frames.last})'"
}
