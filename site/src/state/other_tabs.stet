// Whether this tab has heard what the others have saved. A tab reads its own copy of the storage,
// which gets their saves only between its tasks, and may take a few to get them all.
import browser

// A tab that runs this many empty turns in this much time was idle, and so has caught up.
const idle_turns = 10
const idle_time = 10ms

// A tab that was idle no longer ago than this is still taken to have caught up.
const just_now_ms = 100.0

// When a key or a pointer was last pressed, in milliseconds. A frozen tab hears of it much later.
pub var pressed_at = 0.0

task note_presses {
  // A key that's pressed with nothing focused is sent again as a copy, which has a later time.
  window.on_keydown(press => if press.is_trusted { @pressed_at = press.time_stamp }, capture: true)
  window.on_pointerup(press => @pressed_at = press.time_stamp, capture: true)
  window.on_click(press => @pressed_at = press.time_stamp, capture: true)
  await until false
}

// For a tab that can't wait. It may have been busy ever since a press, and have missed a save.
pub fn may_be_behind(since_ms: F64, now_ms: F64) -> Bool { now_ms - since_ms > just_now_ms }

// Waits for a run of turns in which nothing held the tab up. It asks less each time, so that a slow
// device gets to save too.
pub fn catch_up() {
  var allowed = idle_time
  while not await turns_fit_in(allowed) { allowed = allowed * 2 }
}

// Gives up as soon as it's late, since on a slow device each turn is costly.
fn turns_fit_in(allowed: Duration) -> Bool {
  began = Clock.monotonic()
  for _ in 0..idle_turns {
    await sleep(0s)
    if Clock.monotonic() - began > allowed { return false }
  }

  true
}
