import test_tabs { BrowserTab, css, open_blank_tab, open_tab, wait }
import ./steps { click_each }

with test_tabs

const notice = "That link couldn’t be read, so here’s lesson 1."

fn expect_lesson(tab: BrowserTab, number: Int, has_notice: Bool) {
  expect tab.texts(css(".lesson[aria-current]")) == ["{number}"]
  expect tab.is_visible(notice) == has_notice
}

test "a damaged link opens lesson 1 with a notice, which goes once lesson 2 is opened" {
  tab = open_tab(each("/?mystery=12.", "/?lesson=9", "/?pattern=rib&stitch=twisted&column=5&down="))
  expect_lesson(tab, 1, true)
  tab.click("Lesson 2: A stray bump")
  expect_lesson(tab, 2, false)
}

test "the bare address has no notice, and other parameters are ignored" {
  (link, number) = each(("/", 1), ("/?from=group", 1), ("/?lesson=3&from=group", 3))
  expect_lesson(open_tab(link), number, false)
}

const own_parameters: List<Text> = [
  "lesson=3", "mystery=7", "pattern=rib", "stitch=twisted", "column=5", "down=2",
]

test "each of the page's parameters gets the notice when it's damaged, in any way" {
  set_time_limit(120s)
  parameter = each(own_parameters)
  name = parameter.cut('=').0
  tab = open_blank_tab()
  for damaged in ["{parameter}.", "{parameter}%", "{parameter}%20", "{name}=", "{name}"] {
    tab.visit("/?from=group&{damaged}")
    expect_lesson(tab, 1, true)
  }
}

test "a rehearsal's link gets the notice if any one part of it is damaged or lost" {
  parts = own_parameters[2..]
  part = each(parts)
  tab = open_tab("/?{parts.join("&").replace(part, each("{part}.", ""))}")
  expect_lesson(tab, 1, true)
}

test "a link from which an exercise can be read opens it, with no notice about the rest" {
  (link, title) = each(
    ("/?lesson=1&mystery=12.", "The dropped stitch"),
    ("/?lesson=3&column=5", "Crossed legs"),
    ("/?lesson=9&mystery=12", "A mystery swatch"),
    ("/?lesson=9&pattern=rib&stitch=twisted&column=5&down=2", "A rehearsal"),
  )
  tab = open_tab(link)
  expect tab.texts(css(".brief h2")) == [title] and not tab.is_visible(notice)
}

const ways_out: List<List<Text>> = [
  ["Lesson 1: The dropped stitch"],
  ["Your own mistake", "Rehearse it"],
  ["Your own mistake", "Surprise me"],
]

test "the notice stays through the work, until a link or a button opens an exercise" {
  tab = open_tab("/?mystery=12.")
  click_each(tab, ["Column 5", "Pin the loop", "Check my repair", "Start over"])
  click_each(tab, ["Your own mistake", "Cancel"])
  wait(10m)
  expect_lesson(tab, 1, true)
  click_each(tab, each(ways_out))
  expect not tab.is_visible(notice)
}
