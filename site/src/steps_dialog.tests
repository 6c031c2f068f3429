import test_tabs { BrowserTab, css, open_tab }
import ./page_helpers {
  DebriefText, Entry, check_repair, click_each, enter_mistakes, loose_rows, open_form, rehearse,
  rehearse_own_chart, release, three_mistakes, tidy,
}
import ./visits { OnlyVisit, Visits }

with test_tabs, Visits = OnlyVisit {}

const offer = "Steps for my needles"
const rib_link = "/?pattern=rib&stitch=twisted&column=5&down=4"

fn listed_steps(tab: BrowserTab) -> List<Text> {
  tab.click(offer)
  listed = tab.texts(css(".steps-dialog ol li"))
  tab.click("Close")
  listed
}

// Presses the buttons that the words call for, and checks the repair.
fn follow(tab: BrowserTab, listed: [Text]) -> DebriefText {
  is_wrong_side = tab.texts(css(".facing b")) == ["the wrong side"]
  var in_hand = 0
  for step in listed {
    words = step.words().list()
    stitch = number(words[1].replace(":", ""))
    if stitch != in_hand {
      tab.click("Column {if is_wrong_side { 10 - stitch } else { stitch }}")
    }

    in_hand = stitch
    match words[2..] {
      ["pin", ..] => tab.click("Pin the loop")
      ["release", rows, _] => release(tab, number(rows))
      ["hook", .., side] => tab.click("Hook from the {side.replace(".", "")}")
      ["twist", ..] => tab.click("Twist")
      ["pull", _, nth, _, count, ..] => tab.click("Pull row {10 - number(count) + number(nth)}")
      else => tab.click("Onto the needle")
    }

    // A refusal and a run would each bring a caution.
    expect tab.count(css(".tone-caution")) == 0
  }

  check_repair(tab)
}

fn number(word: Str) -> Int { word.to_int() else panic("{word} should be a number") }

test "a stitch dropped in 2×2 rib is pinned and purled back up, and earns no tick" {
  set_time_limit(120s)
  tab = open_form()
  tab.type("Pattern", "2×2 rib")
  enter_mistakes(tab, [(3, "dropped", 4)])
  click_each(tab, ["Rehearse it", "Column 3"])
  expect loose_rows(tab) == "7 8 9 10"
  listed = listed_steps(tab)
  expect listed == [
    "Stitch 3: pin the dropped loop.",
    "Stitch 3: hook the loop from the rear.",
    "Stitch 3: pull strand 1 of 4 through as a purl.",
    "Stitch 3: pull strand 2 of 4 through as a purl.",
    "Stitch 3: pull strand 3 of 4 through as a purl.",
    "Stitch 3: pull strand 4 of 4 through as a purl.",
    "Stitch 3: put the loop onto the needle.",
  ]
  expect follow(tab, listed) == tidy(0) and tab.count(css(".lesson.done")) == 0
}

test "on the wrong side, the steps count from my right and call stitches as I see them" {
  set_time_limit(120s)
  tab = open_form()
  tab.type("Pattern", "Garter stitch")
  tab.type("Facing me", "The wrong side")
  enter_mistakes(tab, [(3, "reversed", 3)])
  tab.click("Rehearse it")
  listed = listed_steps(tab)
  expect listed == [
    "Stitch 3: release 4 rows.",
    "Stitch 3: hook the loop from the rear.",
    "Stitch 3: pull strand 1 of 4 through as a purl.",
    "Stitch 3: hook the loop from the front.",
    "Stitch 3: pull strand 2 of 4 through as a knit.",
    "Stitch 3: hook the loop from the rear.",
    "Stitch 3: pull strand 3 of 4 through as a purl.",
    "Stitch 3: hook the loop from the front.",
    "Stitch 3: pull strand 4 of 4 through as a knit.",
    "Stitch 3: put the loop onto the needle.",
  ]
  expect follow(tab, listed) == tidy(4)
}

test "three mistakes in my own chart are mended from my right, once both loops are pinned" {
  set_time_limit(120s)
  tab = open_form()
  rehearse_own_chart(tab, three_mistakes)
  listed = listed_steps(tab)
  expect listed == [
    "Stitch 2: pin the dropped loop.",
    "Stitch 8: pin the dropped loop.",
    "Stitch 2: hook the loop from the front.",
    "Stitch 2: pull strand 1 of 3 through as a knit.",
    "Stitch 2: hook the loop from the rear.",
    "Stitch 2: pull strand 2 of 3 through as a purl.",
    "Stitch 2: pull strand 3 of 3 through as a purl.",
    "Stitch 2: put the loop onto the needle.",
    "Stitch 6: release 4 rows.",
    "Stitch 6: hook the loop from the front.",
    "Stitch 6: twist the loop open.",
    "Stitch 6: pull strand 1 of 4 through as a knit.",
    "Stitch 6: pull strand 2 of 4 through as a knit.",
    "Stitch 6: hook the loop from the rear.",
    "Stitch 6: pull strand 3 of 4 through as a purl.",
    "Stitch 6: hook the loop from the front.",
    "Stitch 6: pull strand 4 of 4 through as a knit.",
    "Stitch 6: put the loop onto the needle.",
    "Stitch 8: hook the loop from the rear.",
    "Stitch 8: pull strand 1 of 2 through as a purl.",
    "Stitch 8: pull strand 2 of 2 through as a purl.",
    "Stitch 8: put the loop onto the needle.",
  ]

  // What's been done on the swatch makes no difference, and opening them changes nothing.
  click_each(tab, ["Column 8", "Pin the loop", "Turn the work"])
  before = tab.screen()
  expect listed_steps(tab) == listed and tab.screen() == before
  click_each(tab, ["Undo", "Undo"])
  expect follow(tab, listed) == tidy(4)
}

test "each kind of mistake in the row on the needle has its steps" {
  set_time_limit(120s)
  tab = rehearse("1×1 rib", "right", [(2, "twisted", 0), (4, "reversed", 0), (7, "dropped", 0)])
  listed = listed_steps(tab)
  expect listed == [
    "Stitch 7: pin the dropped loop.",
    "Stitch 2: hook the loop from the front.",
    "Stitch 2: twist the loop open.",
    "Stitch 2: put the loop onto the needle.",
    "Stitch 4: release 1 row.",
    "Stitch 4: hook the loop from the rear.",
    "Stitch 4: pull strand 1 of 1 through as a purl.",
    "Stitch 4: put the loop onto the needle.",
    "Stitch 7: put the loop onto the needle.",
  ]
  expect follow(tab, listed) == tidy(1)
}

test "with all nine stitches dropped, each is pinned before any is knitted up" {
  set_time_limit(400s)
  tab = open_form()
  enter_mistakes(tab, List.filled_by(9, at => (at + 1, "dropped", 8)))
  expect tab.has_text(css(".composer"), "A real edge")
  tab.click("Rehearse it")
  expect tab.has_text(css(".brief"), "A real edge")
  var expected = List.filled_by(9, at => "Stitch {at + 1}: pin the dropped loop.")
  for stitch in 1..=9 {
    expected.push("Stitch {stitch}: hook the loop from the front.")
    for nth in 1..=8 {
      expected.push("Stitch {stitch}: pull strand {nth} of 8 through as a knit.")
    }

    expected.push("Stitch {stitch}: put the loop onto the needle.")
  }

  expect listed_steps(tab) == expected and follow(tab, expected) == tidy(0)
}

test "one of the first links has steps, which are copied as plain text with the side facing" {
  tab = open_tab(rib_link)
  click_each(tab, [offer, "Copy"])
  expect tab.copied() == """
    Steps for my needles

    2×1 rib, with a twisted stitch 4 rows below the needle. Hold the work with the right side facing you, and don’t turn it. Count stitches from your right, dropped ones included, and strands from the lowest. Knit and purl are as you see them.

    1. Stitch 5: release 4 rows.
    2. Stitch 5: hook the loop from the rear.
    3. Stitch 5: twist the loop open.
    4. Stitch 5: pull strand 1 of 4 through as a purl.
    5. Stitch 5: pull strand 2 of 4 through as a purl.
    6. Stitch 5: pull strand 3 of 4 through as a purl.
    7. Stitch 5: pull strand 4 of 4 through as a purl.
    8. Stitch 5: put the loop onto the needle.

    """
}

test "copied or printed, the steps give the side and the edge warning, and nothing else is printed" {
  set_time_limit(120s)
  tab = open_tab("/?knitting=1{"008".repeat(9)}")
  click_each(tab, [offer, "Copy"])
  tab.set_printing(true)
  for words in ["the wrong side facing you", "A real edge comes undone", "Stitch 9: put the loop"] {
    expect tab.copied() is some(copied) and copied.contains(words)
    expect tab.has_text(css(".steps-dialog"), words)
  }

  expect tab.texts(css("h1, h2, button, .commentary, .toast")) == [offer]
}

test "on the wrong side, the introduction ends with each stitch's column, shown, copied or printed" {
  set_time_limit(240s)
  (one, two): (List<Entry>, List<Entry>) =
    ([(3, "reversed", 3)], [(3, "reversed", 3), (1, "dropped", 2)])
  (side, entries, ending) = each(
    ("wrong", one, "as you see them. On the swatch, stitch 3 is column 7."),
    (
      "wrong",
      two,
      "as you see them. On the swatch, stitch 1 is column 9, and stitch 3 is column 7.",
    ),
    ("right", two, "as you see them."),
  )
  tab = rehearse("Garter stitch", side, entries)
  click_each(tab, [offer, "Copy"])
  expect tab.copied() is some(copied) and copied.lines()[2].ends_with(ending)
  for is_printing in [false, true] {
    tab.set_printing(is_printing)
    expect tab.texts(css(".steps-dialog p"))[0].ends_with(ending)
  }
}

test "lessons and mysteries offer no steps" {
  tab = open_tab(each("/", "/?lesson=7", "/?mystery=12", "/?mystery=9"))
  expect not tab.is_visible(offer)
}

test "keys don't reach the swatch from the steps, and going Back closes them" {
  set_time_limit(120s)
  tab = open_form()
  click_each(tab, ["Rehearse it", "Column 5", offer])
  tab.press("d")
  tab.back()
  tab.forward()
  expect not tab.is_visible(css(".steps-dialog"))
    and tab.is_enabled(offer)
    and tab.is_disabled("Undo")
}
