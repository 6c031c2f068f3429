import test_tabs { BrowserTab, open_tab }
import ./steps { click_each, loose_rows, pull }

with test_tabs

test "a repair is still there after a reload" {
  tab = open_tab("/")
  click_each(tab, ["Column 5", "Hook from the front"])
  pull(tab, [7, 8])
  tab.reload()
  tab.click("Column 5")
  expect loose_rows(tab) == "9 10"
}

type Detour = reload | other_lesson | mystery | rehearsal | other_tab

const exercises: List<Text> = [
  "/?lesson=8", "/?mystery=7", "/?pattern=seed&stitch=twisted&column=2&down=3",
]

// This has every kind of move, a run, and a move that was taken back.
const work: List<Text> = [
  "Column 2", "Release a row", "Turn the work", "Hook from the rear", "Twist", "Pull row 10",
  "Pull row 9", "Undo", "Onto the needle", "Column 9", "Pin the loop",
]

// Leaves the open exercise, works on something else, and comes back.
fn make_detour(tab: BrowserTab, detour: Detour) {
  match detour {
    :reload => return tab.reload()
    :other_tab => {
      click_each(open_tab(tab.address()), ["Column 1", "Release a row"])
      return tab.reload()
    }
    :other_lesson => tab.click("Lesson 2: A stray bump")
    :mystery => click_each(tab, ["Your own mistake", "Surprise me"])
    :rehearsal => {
      tab.click("Your own mistake")
      tab.type("Stitches from the right", "3")
      tab.click("Rehearse it")
    }
  }

  expect tab.is_disabled("Undo") and tab.is_disabled("Start over")
  click_each(tab, ["Column 1", "Release a row"])
  tab.back()
}

// What the page shows of the repair, at the bench and in the debrief.
fn look_over(tab: BrowserTab) -> Text {
  tab.click("Column 2")
  at_bench = tab.screen()
  tab.click("Check my repair")
  in_debrief = tab.screen()
  tab.click("Keep working")
  at_bench + in_debrief
}

test "after any detour, each kind of exercise is as it was left, and Undo goes on from there" {
  set_time_limit(120s)
  tab = open_tab(each(exercises))
  click_each(tab, work)
  earlier = look_over(tab)
  tab.click("Release a row")
  latest = look_over(tab)
  make_detour(tab, each(Detour.all))
  expect look_over(tab) == latest
  tab.click("Undo")
  expect look_over(tab) == earlier
}
