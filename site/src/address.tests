import test_tabs { BrowserTab, css, open_blank_tab, open_tab, wait }
import ./page_helpers { check_repair, click_each, open_form, rehearse_own_chart, three_mistakes }
import ./visits { OnlyVisit, Visits }

with test_tabs, Visits = OnlyVisit {}

const notice = "That link couldn’t be read, so here’s lesson 1."

fn expect_lesson(tab: BrowserTab, number: Int, has_notice: Bool) {
  expect tab.texts(css(".lesson[aria-current]")) == ["{number}"]
  expect tab.is_visible("Lesson {number} of 8")
  expect tab.is_visible(notice) == has_notice
}

test "a damaged link opens lesson 1 with a notice, which goes once lesson 2 is opened" {
  tab = open_tab(each("/?mystery=12.", "/?lesson=9", "/?pattern=rib&stitch=twisted&column=5&down="))
  expect_lesson(tab, 1, true)
  tab.click("Lesson 2: A stray bump")
  expect_lesson(tab, 2, false)
}

test "the bare address has no notice, and other parameters are ignored" {
  (link, number) = each(("/", 1), ("/?from=group", 1), ("/?lesson=3&from=group", 3))
  expect_lesson(open_tab(link), number, false)
}

// 2×1 rib with the right side facing, and column 5 twisted 2 rows down.
const rib_code = "0000vv0000000vvf000000vv0000"

const own_parameters: List<Text> = [
  "lesson=3",
  "mystery=7",
  "pattern=rib",
  "stitch=twisted",
  "column=5",
  "down=2",
  "knitting={rib_code}",
]

test "each of the page's parameters gets the notice when it's damaged, in any way" {
  set_time_limit(120s)
  parameter = each(own_parameters)
  name = parameter.cut('=').0
  tab = open_blank_tab()
  for damaged in ["{parameter}.", "{parameter}%", "{parameter}%20", "{name}=", "{name}"] {
    tab.visit("/?from=group&{damaged}")
    expect_lesson(tab, 1, true)
  }
}

test "a rehearsal's link gets the notice if any one part of it is damaged or lost" {
  parts = own_parameters[2..6]
  part = each(parts)
  tab = open_tab("/?{parts.join("&").replace(part, each("{part}.", ""))}")
  expect_lesson(tab, 1, true)
}

test "a link to a lesson that doesn't exist gets the notice" {
  expect_lesson(open_tab("/?lesson={each("0", "9", "soon")}"), 1, true)
}

test "a first link gets the notice if it has a depth that none had, or no depth" {
  down = each("down=9", "down=0", "")
  expect_lesson(open_tab("/?pattern=garter&stitch=dropped&column=1&{down}"), 1, true)
}

test "a first link can't name a pattern that came later" {
  expect_lesson(open_tab("/?pattern=rib_1x1&stitch=twisted&column=5&down=4"), 1, true)
}

test "a link from which an exercise can be read opens it, with no notice about the rest" {
  (link, title) = each(
    ("/?lesson=1&mystery=12.", "The dropped stitch"),
    ("/?lesson=3&column=5", "Crossed legs"),
    ("/?lesson=9&mystery=12", "A mystery swatch"),
    ("/?lesson=9&pattern=rib&stitch=twisted&column=5&down=2", "A rehearsal"),
  )
  tab = open_tab(link)
  expect tab.texts(css(".brief h2")) == [title] and not tab.is_visible(notice)
}

const twisted_rib = "pattern=rib&stitch=twisted&column=5&down=4"
const twisted_rib_brief = "2×1 rib, with a twisted stitch 4 rows below the needle."

test "of two exercises in an address, a code wins, then a first link, then a mystery" {
  (query, words) = each(
    ("lesson=3&mystery=12", "A mystery swatch"),
    ("mystery=12&{twisted_rib}", twisted_rib_brief),
    (
      "{twisted_rib}&knitting=000000000000000p000000000000",
      "Stockinette, with a dropped stitch just off the needle.",
    ),
    ("{twisted_rib}&knitting=000", twisted_rib_brief),
  )
  tab = open_tab("/?{query}")
  expect tab.has_text(css(".brief"), words) and not tab.is_visible(notice)
  expect tab.count(css(".lesson[aria-current]")) == 0
}

const ways_out: List<List<Text>> = [
  ["Lesson 1: The dropped stitch"],
  ["Your own mistake", "Rehearse it"],
  ["Your own mistake", "Surprise me"],
]

test "the notice stays through the work, until a link or a button opens an exercise" {
  tab = open_tab("/?mystery=12.")
  click_each(tab, ["Column 5", "Pin the loop", "Check my repair", "Start over"])
  click_each(tab, ["Your own mistake", "Cancel"])
  wait(10m)
  expect_lesson(tab, 1, true)
  click_each(tab, each(ways_out))
  expect not tab.is_visible(notice)
}

test "a rehearsal's link is copied by itself, whichever address opened it" {
  tab = open_tab(
    each(
      "/?pattern=rib&stitch=twisted&column=5&down=2",
      "/?from=group&lesson=3&knitting={rib_code}&to=me#top",
    )
  )
  tab.click("Copy a link to this")
  expect tab.copied() is some(copied) and copied.ends_with("/?knitting={rib_code}")
}

test "a rehearsal's link gets the notice wherever it's cut short" {
  set_time_limit(120s)
  tab = open_tab("/?knitting={rib_code.first_bytes(each(0..rib_code.size))}")
  expect_lesson(tab, 1, true)
}

test "a link that was copied from my own chart gets the notice if it loses its last letter" {
  set_time_limit(120s)
  tab = open_form()
  rehearse_own_chart(tab, three_mistakes)
  tab.click("Copy a link to this")
  link = "/?{(tab.copied() else "").cut('?').1 else ""}"
  tab.visit(link.first_bytes(link.size - 1))
  expect_lesson(tab, 1, true)
}

test "the first links still open the same swatches" {
  (link, pattern, facing, fault) = each(
    (
      "/?pattern=rib&stitch=twisted&column=5&down=4",
      "2×1 rib",
      "right",
      "Twisted stitch in column 5, row 6",
    ),
    ("/?mystery=12", "Garter stitch", "right", "Reversed stitch in column 8, row 8"),
    ("/?mystery=9", "Gansey diamond", "wrong", "Loose strands in column 3, rows 8 to 10"),
  )
  tab = open_tab(link)
  expect tab.name_of(css(".pattern-chart")) == "Chart of the pattern, {pattern}"
  expect tab.texts(css(".facing b")) == ["the {facing} side"]
  expect check_repair(tab).titles().filter(it => not it.starts_with("Unsecured")) == [fault]
}
