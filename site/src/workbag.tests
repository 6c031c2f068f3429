import test_tabs { BrowserTab, css, open_blank_tab, open_tab, role }
import ./page_helpers {
  click_each, commentary, loose_rows, open_form, pull, rehearse_own_chart, release, three_mistakes,
}
import ./visits { OnlyVisit, Visits }

with test_tabs, Visits = OnlyVisit {}

test "a repair is still there after a reload" {
  tab = open_tab("/")
  click_each(tab, ["Column 5", "Hook from the front"])
  pull(tab, [7, 8])
  tab.reload()
  tab.click("Column 5")
  expect loose_rows(tab) == "9 10"
}

test "a last twist is still there after a reload" {
  tab = open_tab("/?lesson=3")
  tab.click("Column 3")
  release(tab, 4)
  click_each(tab, ["Hook from the front", "Twist"])
  tab.reload()
  tab.click("Column 3")
  expect tab.texts(css(".found"))[4] == "knit"
}

const last_presses: List<Text> = [
  "Release a row", "Turn the work", "Hook from the rear", "Twist", "Pull row 10", "Pin the loop",
  "Onto the needle", "Undo", "Start over",
]

// The swatch as it's read out, and what holds its loop.
fn column_2(tab: BrowserTab) -> List<Text> {
  tab.click("Column 2")
  tab.texts(css(".facing, .found, .toolbox [aria-pressed=true]"))
}

// A later change would save this one too, and so hide a change that doesn't save.
test "whichever kind of change comes last, a reload keeps it" {
  set_time_limit(120s)
  label = each(last_presses)
  (reloaded, left_open) = (open_tab("/?lesson=2"), open_tab("/?lesson=2"))
  start: List<Text> = ["Column 2", "Release a row", "Hook from the front"]
  click_each(reloaded, start + [label])
  reloaded.reload()
  click_each(left_open, start)
  earlier = column_2(left_open)
  left_open.click(label)
  latest = column_2(left_open)
  expect column_2(reloaded) == latest and latest != earlier
}

type Detour = reload | other_lesson | mystery | rehearsal | other_tab

const exercises: List<Text> = [
  "/?lesson=8", "/?mystery=7", "/?pattern=seed&stitch=twisted&column=2&down=3",
]

// This has every kind of move, a run, and a move that was taken back.
const work: List<Text> = [
  "Column 2", "Release a row", "Turn the work", "Hook from the rear", "Twist", "Pull row 10",
  "Pull row 9", "Undo", "Onto the needle", "Column 9", "Pin the loop",
]

// Leaves the open exercise, works on something else, and comes back.
fn make_detour(tab: BrowserTab, detour: Detour) {
  match detour {
    :reload => return tab.reload()
    :other_tab => {
      click_each(open_tab(tab.address()), ["Column 1", "Release a row"])
      return tab.reload()
    }
    :other_lesson => tab.click("Lesson 2: A stray bump")
    :mystery => click_each(tab, ["Your own mistake", "Surprise me"])
    :rehearsal => {
      tab.click("Your own mistake")
      tab.type("Stitches from the right", "3")
      tab.click("Rehearse it")
    }
  }

  expect tab.is_disabled("Undo") and tab.is_disabled("Start over")
  click_each(tab, ["Column 1", "Release a row"])
  tab.back()
}

// What the page shows of the repair, at the bench and in the debrief.
fn look_over(tab: BrowserTab) -> Text {
  tab.click("Column 2")
  at_bench = tab.screen()
  tab.click("Check my repair")
  in_debrief = tab.screen()
  tab.click("Keep working")
  at_bench + in_debrief
}

test "after any detour, each kind of exercise is as it was left, and Undo goes on from there" {
  set_time_limit(120s)
  tab = open_tab(each(exercises))
  click_each(tab, work)
  earlier = look_over(tab)
  tab.click("Release a row")
  latest = look_over(tab)
  make_detour(tab, each(Detour.all))
  expect look_over(tab) == latest
  tab.click("Undo")
  expect look_over(tab) == earlier
}

test "Undo and Start over are kept too, and a repair is announced when it's picked up" {
  tab = open_tab("/?lesson=2")
  click_each(tab, ["Column 7", "Release a row", "Release a row", "Undo"])
  tab.reload()
  expect commentary(tab).starts_with("Here’s your repair as you left it.")
  tab.click("Start over")
  tab.reload()
  expect commentary(tab).starts_with("Look over the swatch") and tab.is_disabled("Start over")
  click_each(tab, ["Undo", "Column 7"])
  expect loose_rows(tab) == "10"
}

test "each exercise has its own repair, even where two begin with the same swatch" {
  set_time_limit(120s)
  own = "/?pattern=stockinette&stitch=dropped&column=5&down=4"
  addresses: List<Text> = [
    "/?lesson=1",
    "/?lesson=2",
    "/?mystery=1",
    "/?mystery=2",
    own,
    own.replace("stockinette", "rib"),
    own.replace("dropped", "twisted"),
    own.replace("5", "4"),
    own.replace("4", "5"),
  ]
  tab = open_blank_tab()
  for address in addresses {
    tab.visit(address)
    expect tab.is_disabled("Undo")
    tab.click("Turn the work")
  }

  tab.visit("/")
  expect tab.is_enabled("Undo")
}

test "a finished repair that's picked up earns its tick only when it's checked" {
  tab = open_tab("/")
  click_each(tab, ["Column 5", "Hook from the front"])
  pull(tab, [7, 8, 9, 10])
  tab.click("Onto the needle")
  tab.reload()
  expect tab.count(css(".lesson.done")) == 0 and tab.stored_keys(:local).is_empty()
  tab.click("Check my repair")
  expect tab.texts(css(".lesson.done")) == ["1"]
}

test "a saved history that can't be read or can't be made leaves the swatch as it was found" {
  (history, is_readable) = each(
    (`[{"make":["release",4]`, false),
    (`[{"make":["release",9]}]`, false),
    (`[{"make":[{"pull":7},4]}]`, true),
  )
  tab = open_blank_tab()
  tab.store(:session, key_of("lesson 1"), `{"steps":` + history + "}")
  tab.visit("/")
  tab.click("Column 5")
  expect loose_rows(tab) == "7 8 9 10" and tab.is_enabled("Undo") == is_readable
}

// These moves left a purl on the right side in row 6. Made today, they would leave no stitch there.
test "a repair that was saved before the hook turned with the work is dropped" {
  history = `[{"make":[{"hook":"front"},3]},{"make":["turn",3]},{"make":[{"pull":5},3]}]`
  tab = open_blank_tab()
  tab.store(:session, "knitting-rescue-repairs", `{"repairs":{"lesson 5":` + history + "}}")
  tab.visit("/?lesson=5")
  expect tab.is_disabled("Undo") and tab.is_disabled("Start over")
}

test "in a browser that can't store it, the repair goes on without complaint" {
  tab = open_tab("/?lesson=2")
  tab.set_storage_full(true)
  click_each(tab, ["Column 7", "Release a row", "Release a row", "Release a row", "Undo"])
  expect loose_rows(tab) == "9 10" and tab.texts(role(:alert)).join("") == ""
}

test "a repair that couldn't be stored is still there after a visit to another exercise" {
  tab = open_tab("/?lesson=2")
  click_each(tab, ["Column 7", "Release a row"])
  tab.set_storage_full(true)
  click_each(tab, ["Release a row", "Lesson 3: Crossed legs"])
  tab.back()
  tab.click("Column 7")
  expect loose_rows(tab) == "9 10"

  // Once there's room again, it's the stored one that counts.
  tab.set_storage_full(false)
  click_each(tab, ["Release a row", "Lesson 3: Crossed legs"])
  tab.back()
  tab.click("Column 7")
  expect loose_rows(tab) == "8 9 10"
}

test "a repair that couldn't be stored gives way to one that another visit has stored since" {
  tab = open_tab("/?lesson=2")
  tab.set_storage_full(true)
  click_each(tab, ["Column 7", "Release a row", "Lesson 3: Crossed legs"])
  tab.set_storage_full(false)
  later = `{"steps":[{"make":["release",6]},{"make":["release",6]}]}`
  tab.store(:session, key_of("lesson 2"), later)
  tab.back()
  tab.click("Column 7")
  expect loose_rows(tab) == "9 10"
}

test "a repair that was saved under a rehearsal's first link is found by either link" {
  tab = open_blank_tab()
  tab.store(
    :session,
    "knitting-rescue-repairs-2/rib twisted 5 2",
    `{"steps":[{"make":["release",4]}]}`,
  )
  tab.visit(
    each("/?pattern=rib&stitch=twisted&column=5&down=2", "/?knitting=0000vv0000000vvf000000vv0000")
  )
  tab.click("Column 5")
  expect loose_rows(tab) == "10"
}

test "the same knitting has the same repair in any order of entry, and other knitting doesn't" {
  set_time_limit(120s)
  tab = open_form()
  rehearse_own_chart(tab, three_mistakes)
  click_each(tab, ["Column 8", "Pin the loop", "Lesson 1: The dropped stitch", "Your own mistake"])
  rehearse_own_chart(tab, three_mistakes.reversed())
  tab.click("Column 8")
  expect commentary(tab) == "Column 8 has its live loop in row 7, on a pin."
  click_each(tab, ["Your own mistake", "Purl in column 1, row 1", "Rehearse it"])
  expect tab.count(css(".stage .pin")) == 0 and tab.is_disabled("Undo")
  tab.back()
  expect tab.count(css(".stage .pin")) == 1
  tab.click("Your own mistake")
  tab.type("Facing me", "The right side")
  tab.click("Rehearse it")
  expect tab.count(css(".stage .pin")) == 0 and tab.is_disabled("Undo")
}

test "a repair is stored under the key and the fields that it always had" {
  tab = open_tab("/?lesson=2")
  click_each(tab, ["Column 7", "Hook from the rear", "Start over"])
  expect tab.stored(:session, "knitting-rescue-repairs-2/lesson 2")
    == `{"steps":[{"make":[{"hook":"rear"},6]},"start_over"]}`
}
