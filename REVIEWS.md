# Reviews

Bugs 1 to 5 below have been fixed, and README.md has the answers to the five questions under Limits.

## 2027-01-08, at 3775a5a

I drove the built page in Chromium, by mouse, keys and an emulated phone. Two bugs turned up.

- Sixty random recordings were checked against a separate pixel model, as they came, after a new
  length, after one fix and after *Fix all*. They had 1 to 90 frames, marks, windows off the screen
  and odd names. The leaks agreed, and so did all three exports at sizes from 320 by 180 to 3840 by
  2160. No fix uncovered anything.
- I tried blank, fractional, huge and half-typed video sizes, and shortcuts inside dialogs. I left
  typing unfinished while switching windows or recordings, dragging or deleting rows, and playing. I
  tried Undo during a reorder, and odd Unicode through a reload. Nothing was lost or misplaced.
- With 1,800 frames and six windows of 60 private rows, *Fix all* took 6 s and a 10 MB export 5 s.
- Not tried: other browsers, two tabs at once, and FFmpeg, which isn't on this machine.

### Bugs

**1. Some damage to saved work goes unnoticed, and can turn a leak into "safe".** It takes saved
text that has been corrupted or edited by hand. I found no way to cause it from the page.

Press *Fix all* in "Rotating an API key" and in "Refunding an order". In the second, delete Email
mask, which leaves one leak. Then change one letter in the local storage's
`stet-account/:unsent/work`, and reload.

| The change | What the page did, with no warning |
|-|-|
| In the Email row, `"is_private"` to `"is_privatd"` | Said "Every private field is safe", 4 of 4, and exported masks.json, with the email bare |
| The refund's `"masks"` to `"masms"` | Opened the refund with no masks |
| `"edited"` to `"editee"` | Opened both recordings as new |

By README.md's rule 6, the first two should open the refund as new, with the warning, and the third
should warn on every recording. Cutting the same text short does warn. The old text was still in
storage after the next edit, but nothing tells the user to look for it.

**2. *Fix all* can take three times its five seconds, most of all after a change of length.**

Make a recording of 1,800 frames with six blank windows, 280 by 200, and give them 4, 4, 3, 3, 3 and
3 new rows. On frame 0 they're at X 0, 300 and 600, with Y 0 and then Y 250. On frame 1799 each is
at 650 − X, 330 − Y. Give each row a mask of 146 by 32, which on both frames is 4 pixels outside its
field all round. Set the length to 1799 and back to 1800, and press *Fix all*.

It should take under five seconds, as the owner asked (case 8 of the ticket in 8554e26) and
README.md says of 1,800 frames, six windows and twenty private fields. The page froze for 15 s,
though its answer was right. Without the change of length it took 2 s. Windows that each move,
scroll and come to the front three times took 3 to 4 s, and 6 to 7 s after that change. Windows with
30 keyframes each took 7 to 8 s with no change. test/long_recording.py took 0.8 and 1.7 s here.

### For the owner to decide

- **Should the JSON warn against blending its keyframes?** README.md says that a blend can fall
  short, but the file and the dialog don't. After *Fix all* in the refund, at 3840 by 2160, the file
  is masks.json with no leaks. Blending its keyframes, rounded outward, falls up to 3 pixels short,
  and bares an edge of Email's box on frames 43, 56 and 58. Its `holds` are right.
- **Is it all right that a cut can make the work too large to save?** A cut may add a keyframe on
  most frames. With ten rows to a window in bug 2, so 60 masks, a length of 1799 overfilled the
  browser's storage. The page said "Your changes couldn't be saved on this device". A later *Fix
  all* in another recording wasn't saved either, and a reload lost both edits.
- **Should *Fix all* keep to one fix's limits?** Each fix may move an edge by 2 pixels away from its
  leak, and these add up. The most that I saw was 3 pixels, after 2,103 leaks.
- **Should an open mask's card cover the others?** In a browser of 1400 by 800, one with hundreds of
  keyframes, as after a cut, hides the masks above it in the list.

## 2027-01-08, a second look, at 9b52ee4

I drove the built page in Chromium, and looked where the review above didn't. Three more bugs turned
up. They're numbered on from its two, which are still open.

- Two real tabs: edits by turns, a frozen tab, Back to an older tab, and a killed browser. All kept
  their work, but an edit while the other tab is busy doesn't (bug 3).
- A press straight after typing (bug 4), double clicks, Help in the middle of a drag, two fingers on
  the picture, and a phone on its side (bug 5).
- *As posted* on screens with 1.25 to 3 device pixels to a pixel: six safe frames of the refund were
  the same with other private values. Copy and Download agreed in each format, at up to 3.8 MB.
- With 1,800 frames and 360 private fields, an edit or a cut took about a second, and a reload two.
  A drag took 0.8 s for each move of the pointer.
- Not tried: other browsers, a real phone, and FFmpeg.

### Bugs

**3. A long *Fix all* in one tab erases what's saved meanwhile in another, even on another
recording.**

Open the page in two tabs. In the first, have bug 2's recording, after its change of length (I put
it in through the saved work, and changed the length on the page). In the second, open "Rotating an
API key" and add a mask. Press *Fix all* in the first. While it's frozen, which was 10 s here, go to
the second, press *Fix all* and add a mask. It has seven masks, and every field is safe.

It should stay so, since README.md says that each recording's edits are saved, and nothing else
touched this one. When the first tab finished, the second went back to one mask and five leaks, with
Undo disabled and no warning in either tab. A reload didn't bring the work back. The same edits were
kept when I made them after the first tab had finished.

It doesn't depend on bug 2. The 1.3 s *Fix all* of test/long_recording.py's second recording lost
the other tab's new mask too. So it did with both tabs on that recording, where README.md says that
a tab that has missed a change has its edit refused.

**4. Typing a position and then pressing *Add keyframe* throws the position away.**

In "Refunding an order", on frame 50, open Phone mask under Masks. Type 300 in X, and without
pressing Enter, click the middle of *Add keyframe*.

The mask should have a keyframe on frame 50, at X 300, since that's what both steps ask for. Instead
X went back to 663, and there was no keyframe on frame 50 and no message. The CSV had the mask
standing still. One Undo brings the position back, but nothing says so.

Name mask and the Notice window did the same, by mouse at 1400 by 800 and by touch at 390 by 800. It
depends on the layout: a press near the button's left end kept the position, and so did any press
for Email mask or Live chat.

**5. On a phone that's on its side, the page can be stuck on the picture, and each try at scrolling
edits the masks.**

Open the page on an emulated phone of 844 by 390, where the picture is taller than the screen. Only
the header can be swiped, so flick it gently upward. Mine stopped 69 and 112 pixels down, with
nothing but the picture on the screen. Then swipe up, and down.

There should always be a way to scroll to the leaks and the controls, which the owner has asked to
work on a phone. Neither swipe scrolled. Each drew a mask over the whole recording and saved it, so
five masks became seven, with Undo out of reach. A hard flick gets past the picture, and the page
scrolls as it should when the phone is upright.

### For the owner to decide

- **Should every number outside its limits become the nearest limit?** README.md says so, but a
  Length of `-5e3`, or of twenty nines, is refused with a message, as is `450.0`. Nothing is changed.
