# Screen Recording Cover Ups

This page helps a moderator hide customer details in a how-to video. You put covering boxes, called
masks, on a mock screen recording whose windows move and scroll. The page checks every pixel of
every private field on every frame. It lists each leak, which is a run of frames on which some of a
field shows, and proposes keyframes that close it. You then export the masks with their frame
ranges.

It's a web page with no server, written in Stet. Stet's pages are experimental, and this one has
been tried only in Chromium.

## An example

Start the page from this folder, and open the address that it prints, http://127.0.0.1:8080.

    stet run --watch

1. A new browser opens on "Refunding an order", which was masked by hand and is almost right. The
   page says "5 leaks", and lists them under *Leaks*.
2. Click the last one, Card on frame 240. A close-up shows the card's number, whose mask comes back
   a frame late. Press *Accept* beside "Stretch Card mask 2", which leaves four leaks.
3. Press *Fix all*. The page says "Closed 4 leaks." and "Every private field is safe".
4. Press *Export*, choose *CSV*, and press *Download*.

The file is called masks.csv. Here are its first line and the row of the mask that you stretched,
which now begins on frame 240.

    mask,first_frame,last_frame,x,y,width,height
    "Card mask 2",240,299,155,311,193,34

## Using it

- The menu at the top opens one of three samples, or an empty desktop for a recording of your own.
- Under *Recording*, you set the length, and add, move, scroll and restack the windows. Select one
  to edit its title, size and rows, to tick the fields that are private, or to bring it to the front
  from the playhead on.
- Drag on the picture to draw a mask. Move or resize it on another frame to set a keyframe. You can
  also drag its ends and keyframes along the timeline, or type exact numbers under *Masks*.
- Under *Leaks*, open a leak to see its worst frame enlarged. A fix either stretches a nearby mask
  or follows the field with a new one. *Fix all* accepts the best fix for each leak.
- *X-ray* sees through the masks, and *As posted* shows what a viewer would see.
- *Export* writes the masks as JSON, CSV or an FFmpeg filter. Give it your video's width and height,
  and every box is scaled to fit.

Press `?` for the keyboard shortcuts.

## How far you can trust it

It's proved, for every recording and set of masks, that a field that's called safe is covered on
every frame, and that the list of leaks is exact. It's also proved that a fix closes its leak and
uncovers nothing, and that an export has every mask.

Those proofs are about the answers that the page works out. That it shows those answers, and where
it draws a field, are only tested. So are dragging, typing, Undo, saving and sharing work between
tabs. The full lists come after the rules and their limits.

## Rules that must always hold

1. A field is called safe only if every pixel of it that shows, in that frame's order of windows, is
   covered on every frame.
2. Leaks are listed as exact frame ranges, even when they're one frame long.
3. Accepting a proposed fix never uncovers any pixel that was covered on any frame, since a mask may
   hide a thing that nobody marked. So a fix can enlarge, lengthen or add a mask, but never shifts
   one.
4. No two private fields of a recording have the same name.
5. *As posted* never shows any part of a field that's called safe, whatever the size of the browser.
   A real leak shows at any size, though a thin one is faint on a small stage.
6. Damage to one recording's saved work never costs the work on another. The damaged one opens as
   new, with a warning until it's edited, and its text stays in the browser's storage. If the saved
   text can't be told apart into recordings, they all have the warning, and the next edit sets all
   of it aside. Damage that can't be traced to a recording warns on each one that has no saved work.
   If they all have some, it warns on them all until the next edit.
7. Changing the length never alters a frame that's kept. Every window and mask is where it was, to
   the pixel, and the same fields leak.
8. Choosing a video size changes only the export. The recording and its masks stay as they were, and
   Undo gains no step.
9. At any size, the three formats give the same boxes on the same frames. At 960 by 540, nothing is
   scaled.
10. An edit in one tab never erases what another tab has saved, however long it takes. If that tab
    has changed the same recording meanwhile, or while this one slept, its change stays. The edit is
    refused with a message, and this tab shows the newer work. The one exception is two saves in the
    same instant, under Limits.
11. Pressing *Add keyframe* never removes a keyframe or loses what was typed. What was typed counts
    first, and then the button does what it said when it was pressed, on that frame.
12. On a phone of any size, wherever the page is scrolled to, a strip at least 44 pixels across
    scrolls it and edits nothing. The picture and the timeline shrink to leave room for that.

## The other rules

### Frames and length

- The screen is 960 by 540 pixels, at 30 frames a second. Frames count from 0, and a range includes
  both ends. A recording has 1 to 1,800 frames.
- Lengthening holds the last frame: each window and mask that was on then runs to the new end,
  standing still, and the others keep their ranges.
- Shortening leaves no range, keyframe or mark past the end. A window or mask that begins past the
  new end goes, after a question that names it. Cancel changes nothing.
- Shortening adds keyframes only to something whose kept frames would otherwise change, counting
  just the frames on which it's on. A cut in the middle of a move may add one on most frames of that
  move, since nothing fewer is sure to keep each pixel. If all of a window's or a mask's keyframes
  are past the end, the first moves to the last frame.

### Windows and rows

- A window is 160 to 960 pixels wide and 68 to 540 high, with up to 60 rows. It eases between its
  keyframes.
- A title or a label has 1 to 40 characters, and a value up to 80. Spaces round them are dropped,
  and a character is a Unicode code point.
- No two windows may be given one title, though titles that differ only in case are two titles. A
  new window whose title is taken gets a number.
- A new row comes last, and starts private, with a stand-in value. A row with no value is a heading,
  and can't be private, so emptying a private value is refused. A heading that's given a value isn't
  private until it's ticked.
- Editing a window's title, size or rows changes no mask and no keyframe, even if that leaves it
  scrolled past its last row.
- In the picture, a long title or label is cut short. A value's letters stay inside its box, which
  has 9 pixels for each character, so wide letters are squeezed.
- *Bring to front* puts a mark on a window, at the playhead. A window has at most one mark on a
  frame, and can be marked while it's closed.
- On any frame, the window with the latest mark so far is in front, then the one with the next
  latest, whenever they opened. Those with no mark yet are behind, in the list's order, which also
  settles marks on one frame. The picture, clicks on it, the leaks, the fixes and the exports all go
  by that order.

### Fields and their names

- A field is the whole tinted box round its text. It's visible where it's on the screen, inside its
  open window, below the title bar and behind no open window. Several masks may share its cover.
- A private field is named by its label. If another private field of the recording has that label,
  the window's title is added: "Phone (Live chat 2)". If one in the same window has it, so is the
  row, counting from 1 with headings included: "Posts (Members, row 3)".
- Two fields may still come out with one name, if a label reads like another's name, or saved work
  that was written by hand repeats a title. The later one then gets its window's place from the end
  of the list as well: "Phone (Live chat) #2".
- That name is in the list of leaks, the timeline, the JSON's leaks and the names of new patch
  masks, and is never cut off. A mask keeps the name that it has.

### Masks and fixes

- A mask that you draw lasts for the whole recording until you trim it. A mask's box has at least
  one pixel, though it may be off the screen. Its frames and keyframes lie within the recording.
- A mask moves at a steady speed between its keyframes, with its edges rounded outward.
- A fix mustn't black out the video. Its mask has only the frames of the leak and of the mask that
  it stretches. During the leak, it keeps within 8 pixels of the smallest box round the field and
  that mask, which is large if they're far apart. On other frames, no edge moves by more than 2.
  There's no other limit on its size, since its outline is shown before it's accepted.

### Editing and Undo

- A refusal says why, and changes nothing. A number outside its limits becomes the nearest limit, if
  it can be read.
- A drag is called off by Escape, by another edit, or if its lane leaves the timeline.
- Undo goes back up to 200 steps. It's forgotten on a reload, on opening another recording, and when
  another tab changes this one.
- *Start this recording over* asks first. The question names the recording and says that its edits
  will go, and Cancel has the focus. Cancel or Escape changes nothing, not even Undo or Redo.
  Confirming is one step of Undo.

### Saving

- Each recording's edits are saved in the browser, and each tab has its own recording open.
- An edit shows at once, and is saved as soon as the tab is idle, for which playback waits. A tab
  that's closed or reloaded before that saves an edit of the last tenth of a second straight away.
  For an older one, the browser asks before leaving.
- Work that any release of the page saved opens as it was left. Saved work is damaged if, at any
  depth, it has a name that no release writes, or lacks one that every release writes.

### Exports

- An export is for a video 320 to 3,840 pixels wide and 180 to 2,160 high. The size starts at 960 by
  540, and the tab keeps it, for every format and recording, until it's reloaded. For each format,
  the dialog gives the video's size and frame rate.
- The export follows a size as it's typed, at the nearest limit meanwhile, so Escape keeps it. An
  entry that's blank or isn't a whole number leaves the size as it was.
- The screen stands for the whole video, so across and down are scaled separately. Every box and
  keyframe is scaled, on the screen or off it, to whole numbers. Each edge is rounded outward by
  less than a pixel, so a box hides all that its mask hid, and never shrinks to nothing. The frame
  rate, the frame ranges and the names don't change, and rows that come out with the same box on a
  small video aren't merged.
- An export with leaks is allowed, with a warning. While any leak is left, the file is
  masks-leaking.json, .csv or .txt, and otherwise it's masks.json, .csv or .txt. At any size but 960
  by 540, the name ends with the size: masks-leaking-1920x1080.csv.
- An export never includes a field's value.
- A mask's name goes into the CSV as it is, even if it begins with `=`. The names are the
  moderator's own, and scripts read the file.

## Limits

- A browser has no lock on its storage. If two tabs save in the same instant, the later save can
  erase the earlier edit, even on another recording. The instant is a few hundredths of a second,
  or some tenths with megabytes of work or on a slow device.
- On a very slow device an edit can wait some seconds to be saved, and a crash meanwhile loses it.
- Damage that changes a saved value to another that makes sense isn't noticed, such as a private
  field's `true` turned to `false`. Nor is the loss of a whole item of a list, or of a window's
  `marks`, which the first release didn't write.
- *Fix all* can take over five seconds, and the page is frozen meanwhile. These kinds of recording
  are known to, or come close. The times are for 1,800 frames, on a machine where twenty fields take
  under two seconds after a change of length, and another has been three times slower.
  - Hundreds of masks: 4 seconds for 180 fields with a mask each, and 9 for 360.
  - Thousands of leaks: 4 to 5 seconds for six windows with 300 to 600 keyframes each.
  - Forty or more moving masks after a change of length: 3.5 seconds for forty.
- The JSON's `holds` are the boxes that were checked. A tool that blends its keyframes instead can
  fall short of them, by less than a pixel of the mock screen and one of the video. That can bare
  the edge of a safe field, and neither the file nor the dialog warns of it.
- A cut can make the work too large to save. The page says so, and until there's room no recording's
  edits are saved.
- The limits of 8 and 2 pixels are for each fix, and may add up in *Fix all*.
- An open card with very many keyframes may cover the others until it's closed.
- A number that's too long to read, or isn't written in plain digits, may be refused with a message.

## What's proved

These are claims in site/src/rules and state/work.stet, and hold for every recording and set of
masks. Most of the code isn't proved never to stop with an error.

- **Safe means covered.** Every private field gets one verdict. If it's called safe, each of its
  visible pixels is under a mask on each frame (audit.stet). What's visible goes by that frame's
  order of windows, as set by *Bring to front* and the list (recording.stet).
- **The list of leaks is exact.** A field is listed for a frame just when it's private and a pixel
  of it shows. No leak is repeated or split, and they're in the order that they begin (audit.stet).
- **Each private field has its own name.** Every one gets a name, and no two get the same
  (names.stet). How a name is worded is only tested.
- **A fix never uncovers.** After one is accepted, or all are, each pixel that was masked on a frame
  still is. Accepting one changes or adds its own mask, and no other (project.stet).
- **A fix closes its leak, and keeps close to it.** A leak gets at least one proposal. Until the
  next edit, each can be accepted, closes the whole leak, and keeps to the limits of 8 and 2 pixels
  above (propose.stet).
- **Fix all leaves no leak** (project.stet). It always ends, as does the search for a leak's
  proposals (fix_all.stet, propose.stet). Nothing proved limits how much it hides, or how long it
  takes.
- **An export has every mask, at any size.** The three formats have the same boxes on the same
  frames, each with a width and a height above 0. They hide just those pixels of the video that show
  any part of a masked area. The JSON also has every keyframe, scaled, the exact list of leaks, the
  video's size, and the recording's title, length and frame rate (exports.stet). In the JSON, the
  proved boxes are the `holds`.
- **A scaled edge is in its exact place, or less than a pixel outside it.** At 960 by 540, no box
  changes (video.stet).
- **A new length alters no kept frame.** The same windows and masks are on, in the same places and
  the same order, and the same fields leak. Each new frame is the same as the old last one, and no
  range, keyframe or mark is left past the end (project.stet). A window or mask gains keyframes only
  if it would otherwise change on a kept frame (length.stet). That adding them ends, and that the
  question names all that will go, are only tested.
- **Editing a window's title, size or rows changes no mask or keyframe.** So it can bring a field
  out from under its mask, which is then a leak. No range, mark or other window changes either, a
  refused edit changes nothing, and no edit gives two windows one title (project.stet). A window
  that's within the limits stays so, with no private heading, and only unticking or deleting leaves
  it fewer private fields (revision.stet). That each edit does what was asked, and that a good one
  is never refused, are only tested.
- **Masks and windows are where their keyframes put them.** Between two keyframes, a mask is rounded
  outward from its steady path by less than a pixel, and a window is less than a pixel from its
  curve (mask.stet, recording.stet). Setting or removing a keyframe changes no other (track.stet).
- **An edit to one mask leaves the others alone.** That holds for adding, changing and deleting one.
  Adding or deleting a window leaves the other windows alone, and a new one has a title of its own.
  No two masks of a recording have the same id, and no two windows (project.stet).
- **Masks stay in shape.** A box between two keyframes is never empty (mask.stet), and no proposal
  or *Fix all* takes a mask past the end of the recording (propose.stet, fix_all.stet).
- **Setting damaged work aside loses no other recording's.** Once damaged work has been split into
  recordings, each that can be read is opened, and the text of each other one is kept (work.stet).
  The rest of rule 6 is only tested: noticing the damage, splitting the work and showing the
  warning. A test spoils each name that the page writes, in four ways.

## What's checked as it runs

- `accept` checks on every call that a fix takes no cover away, and refuses a stale one that
  would, or whose mask's id has been taken.
- A keyframe's box is checked to have a pixel when it's set. A mask is checked to lie within the
  recording whenever one is added, edited or accepted. The controls keep to both rules, so a failure
  is a bug, and ends that edit with nothing changed. It's proved that no code gets round the second
  check (project.stet).
- An edit to a mask is checked to keep its id, and a change to a window to keep the ids apart.
- Each recording's saved work is checked as it's read, for its names, its masks' boxes and frames,
  and any id that two masks or two windows share. It counts as damaged if it fails, or if it was
  saved twice. A window's size, and whether it runs past the end, aren't checked.

## What's only tested

Tests check these on some inputs, and no proof covers them.

- Where a field's box and a title bar are in a window. The claims, the audit and the drawing share
  those measures, so the proofs take them as given.
- That *As posted* shows each leak, and nothing that the audit calls hidden. It draws just the pieces
  of a private field that the audit calls exposed. test/picture.sh takes screenshots of a frame with
  two sets of private values, which have to differ in each leak and nowhere else. It tries each way
  that a field can be cut off at nine sizes, and a frame of each sample at full size.
- That the picture and clicks on it go by each frame's order. test/painting.sh draws frames with
  nothing private, in which the audit has no part, and erases some fields. The pixels that change
  have to be just those that the audit calls exposed, with and without marks.
- That a long title or label is cut short, and a value's letters stay in its box, by screenshots.
- That *Fix all* takes under five seconds on 1,800 frames with six busy windows and twenty private
  fields, before and after a change of length. test/fix_all_and_export.py and test/after_a_cut.py
  time six such recordings. They take under two seconds on one machine, and up to five on a slower
  one. Slower kinds of recording are under Limits.
- That a fix adds few keyframes, that proposals are ranked well, and that *Fix all* adds no more
  than accepting each best proposal in turn would.
- The pixel counts.
- That other programs read the exports as they're meant, and that none depends on a private value's
  letters. The proofs take the layout of a CSV row and of a filter as given. Tests read all three
  formats back, but the filter hasn't been run through FFmpeg.
- The exact bytes of the refund's three files at 960 by 540, by their digests.
- That the dialog exports for the size in its fields, and that choosing one changes nothing else.
- All that the page does: showing the verdict and the list of leaks, naming and downloading a file,
  drawing, dragging, keys, Undo, starting over, saving, sharing work between tabs, reading work that
  the first release saved, a press after typing, and scrolling on an emulated phone. So rules 10 to
  12 are only tested. test/crash.py kills Chromium, and finds the work again. test/two_tabs.py and
  test/busy_tab.py save in one real tab while another is busy with an edit, and test/slow_device.py
  times a save in a slow one.

## The code

    stet test             # runs the tests
    stet test --scripts   # also compares screenshots, times Fix all and races two tabs, by Python 3
    stet prove            # proves the claims

In site/src, rules/ has plain functions with no page in them, samples/ has the mock recordings,
state/ has the vars, the edits and the saved work, and views/ draws them.

To follow an edit through state/, start at `change` in edits.stet, which makes it a step of Undo. It
waits in saving.stet's queue until other_tabs.stet finds the tab idle, and slots.stet then stores
it. A drag stays in drag.stet until it's finished. The views read the project and its audit from
editor.stet.

A .tests file sits beside the code that it tests, or is named for its subject. The page tests share
the helpers in site/src/page.tests. Each script at the top of test/ is a test, and test/support has
what they share.

It uses Stet's look, icons, tabs, menus, dialog, toasts, tooltips, shortcuts, sortable, code_view
and undo. These parts might have fitted, and were left:

- extra/data_table, since a leak is a card that opens into a picture and its fixes, and not a row.
- extra/zoomable, since a drag on the stage draws a mask and can't also pan. A leak has a close-up.
- extra/panes, since on a phone the stage, timeline and sidebar become one scrolling column.
- widgets/range_slider, since its thumbs wouldn't line up with the frames of the other lanes.
