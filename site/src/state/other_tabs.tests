// Several tabs share one browser's work. test/two_tabs.py and test/busy_tab.py race real ones.
import random
import test_tabs { BrowserTab, css, open_tab, role }
import ../page { choose, enter, listed_leaks, mask_count, open_card, saved_work, store_work }
import ../samples/samples { Sample }

with test_tabs

test "opening a recording in another tab doesn't change what this one exports" {
  (one, other) = (open_tab("/"), open_tab("/"))
  one.click("Fix all")
  one.click("Export")
  choose(other, "Banning a spammer")
  one.click("Download")
  expect one.downloads()[0].text().contains(`"recording": "Refunding an order"`)
  expect one.is_enabled(css("[aria-label=Undo]"))
}

test "two tabs build on each other's work, and neither can undo the other's" {
  (one, other) = (open_tab("/"), open_tab("/"))
  other.click("Card, frame 240")
  one.click("Accept: Stretch Email mask")
  other.click("Accept: Stretch Card mask 2")
  expect listed_leaks(one).size == 3 and listed_leaks(one) == listed_leaks(other)
  expect one.is_disabled("Undo")
}

type Step = open_refund | open_api_key | add_mask | undo

// What one tab should have: its own recording, and its own steps to undo.
data Desk { sample: Sample = :refund, added: Int = 0 }

test "a tab changes only for an edit to the recording that it has open" {
  set_time_limit(120s)
  var rng = random.new(each(1, 2, 3))
  tabs = [open_tab("/"), open_tab("/")]
  var desks = [Desk {}, Desk {}]
  var counts = Map.of(Sample.all, it => (it, Int(it.project().masks.size)))
  for _ in 0..40 {
    (at, step) = (rng.below(2), Step.all[rng.below(Step.all.size)])
    (other, current) = (1 - at, desks[at].sample)
    match step {
      :open_refund | :open_api_key => {
        chosen = if step == :open_refund { Sample.refund } else { Sample.api_key }
        choose(tabs[at], chosen.title)
        if chosen != current { desks[at] = Desk { sample: chosen } }
      }
      :add_mask | :undo => {
        tabs[at].press(if step == :undo { "ctrl+z" } else { "m" })
        gain = if step == :undo { -min(desks[at].added, 1) } else { 1 }
        counts.get_or_insert(current, 0) += gain
        desks[at].added += gain
        if gain != 0 and desks[other].sample == current { desks[other].added = 0 }
      }
    }

    for i, tab in tabs {
      expect tab.texts(css(".chooser")) == [desks[i].sample.title]
      expect counts.get(desks[i].sample) == mask_count(tab)
      expect tab.is_enabled("Undo") == (desks[i].added > 0)
    }
  }
}

// Another tab saves a sixth mask while this one is frozen, so that it doesn't hear.
fn miss_a_new_mask(tab: BrowserTab) -> Text {
  elsewhere = open_tab("/", browser: "elsewhere")
  elsewhere.press("m")
  saved = saved_work(elsewhere)
  store_work(tab, saved, is_heard: false)
  saved
}

test "a tab that slept through another's edit doesn't erase it" {
  tab = open_tab("/")
  _ = miss_a_new_mask(tab)
  tab.click("Accept: Stretch Email mask")
  tab.reload()
  expect mask_count(tab) == 6
}

type Edit =
  | fix_all
  | add
  | delete
  | rename
  | draw
  | undo
  | redo
  | start_over
  | add_window
  | lengthen
  | add_row

fn make(tab: BrowserTab, kind: Edit) {
  match kind {
    :fix_all => {
      tab.click(role(:tab, "Leaks"))
      tab.click("Fix all")
    }
    :add => tab.press("m")
    :delete => tab.press("delete")
    :rename => enter(tab, role(:field, "Name"), "Mobile")
    :draw => page.drag(tab, (700, 450), (800, 500))
    :undo => tab.click("Undo")
    :redo => tab.click("Redo")
    :start_over => {
      choose(tab, "Start this recording over")
      tab.click("Start over")
    }
    :add_window => {
      tab.click(role(:tab, "Recording"))
      tab.click("Add window")
      tab.click(role(:menuitem, "Terminal"))
      tab.click(role(:tab, "Masks"))
    }
    :lengthen | :add_row => {
      open_card(tab, "Recording", "Notice")
      if kind == :lengthen { enter(tab, "Length", "400") } else { tab.click("Add row") }
      tab.click(role(:tab, "Masks"))
    }
  }
}

// A tab with a mask selected, and a step to undo and one to redo.
fn busy_tab() -> BrowserTab {
  tab = open_tab("/")
  tab.click("Select Phone mask")
  for x in ["600", "610"] { enter(tab, "X", x) }
  tab.click("Undo")
  tab
}

test "no edit is saved over work that the tab hasn't seen, and it says so and catches up" {
  set_time_limit(120s)
  tab = busy_tab()
  saved = miss_a_new_mask(tab)
  make(tab, Edit.all[each(0..Edit.all.size)])
  expect saved_work(tab) == saved
  expect tab.has_text(css("body"), "Another tab has changed this recording")
  expect not tab.has_text(css("body"), "Closed")
  expect mask_count(tab) == 6 and tab.is_disabled("Undo") and tab.is_disabled("Redo")

  make(tab, :fix_all)
  expect tab.has_text(css("body"), "Closed") and listed_leaks(tab).is_empty()
}

test "work on another recording that a tab hasn't seen is kept, and stops nothing" {
  tab = open_tab("/")
  choose(tab, "Rotating an API key")
  _ = miss_a_new_mask(tab)
  tab.press("m")
  expect mask_count(tab) == 1 and tab.is_enabled("Undo")
  choose(tab, "Refunding an order")
  expect mask_count(tab) == 6
}
