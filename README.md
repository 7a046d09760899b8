# Screen Recording Cover Ups

A mask timeline for hiding customer details in a how-to video. It checks every pixel of every
private field on every frame of a mock screen recording, as its windows move and scroll. It lists
what leaks, and proposes keyframes that close each leak.

It's a web page with no server, written in Stet. Stet's pages are experimental, and this one has
been tried only in Chromium.

    stet run --watch    # serves the page, and prints its address
    stet test           # runs the tests
    stet prove          # proves the claims

## Using it

- **Leaks** lists each leak. Open one to see its worst frame enlarged, and accept a fix, which
  either stretches a nearby mask or follows the field with a new one. Or press *Fix all*.
- **Masks** are drawn by dragging on the picture. Move or resize one on another frame to set a
  keyframe. Drag its ends and keyframes along the timeline, or type exact numbers.
- **Recording** edits the mock recording. Add, move, scroll and restack its windows, and tick the
  fields that are private. The menu at the top has three samples and an empty desktop.
- **X-ray** sees through the masks, and **As posted** shows what a viewer would see.
- **Export** writes the masks with their frame ranges, as JSON, CSV or an FFmpeg filter.

Press `?` for the keyboard shortcuts.

## The rules

1. A field is called safe only if every visible pixel of it is covered on every frame.
2. Leaks are listed as exact frame ranges, even when they're one frame long.
3. Accepting a proposed fix never uncovers something that was covered.

The brief leaves these open, and they were decided so:

- "Something" in the third rule means *any pixel on any frame*, since a mask may hide a thing that
  nobody marked. So a fix can enlarge, lengthen or add a mask, but never shifts one.
- A field is the whole tinted box round its text. It's visible where it's on the screen, inside its
  open window, below the title bar and behind no open window. Several masks may share its cover.
- The screen is 960 by 540 pixels, at 30 frames a second. Frames count from 0, and a range includes
  both ends. A recording's length is fixed, and its windows keep one order throughout.
- Windows ease between keyframes. Masks move at a steady speed, with their edges rounded outward.
- A mask that you draw lasts for the whole recording until you trim it.
- An export with leaks is allowed, with a warning. It never includes a field's value.
- Each recording's edits are saved in the browser. Undo is forgotten on a reload, on opening another
  recording, and when another tab makes a change.

## What's proved

These are claims in site/src/rules. They hold for every recording and set of masks, in each call
that returns.

- Every private field gets a verdict, and one that's called safe has each of its visible pixels
  under a mask on each frame (audit.stet).
- A frame is in one of a field's leaks exactly when a pixel of that field shows on it. Those leaks
  are in order, and no two of them touch (audit.stet, span.stet).
- After a fix is accepted, or all are, each pixel that was masked on a frame still is (fix.stet,
  fix_all.stet). `accept` checks this on every call, and refuses a fix that has gone stale.
- A leak gets at least one proposal, and each fresh proposal passes that check and closes the whole
  leak (propose.stet). After *Fix all*, no private field leaks on any frame (fix_all.stet).
- The still boxes that an export is written from have just a mask's frames, and on each the box
  that was checked (holds.stet).

## What's only tested

- Where a window, a field or a mask is on a frame. The claims, the audit and the drawing all share
  those functions, so the proofs take their answers as given.
- That the search for keyframes ends, adds few of them and ranks its proposals well.
- The pixel counts, the joining of all the fields' leaks into one list, and the text of the exports.
  The FFmpeg filter is compared with expected text, and hasn't been run through FFmpeg.
- All that the page does: drawing, dragging, keys, Undo and saving.

## The code

In site/src, rules/ has plain functions with no page in them, samples/ has the mock recordings,
state/ has the vars and the edits, and views/ draws them.

It uses Stet's look, icons, tabs, menus, dialog, toasts, tooltips, shortcuts, sortable, code_view
and undo. These parts might have fitted, and were left:

- extra/data_table, since a leak is a card that opens into a picture and its fixes, and not a row.
- extra/zoomable, since a drag on the stage draws a mask and can't also pan. A leak has a close-up.
- extra/panes, since on a phone the stage, timeline and sidebar become one scrolling column.
- widgets/range_slider, since its thumbs wouldn't line up with the frames of the other lanes.
