import test_tabs { BrowserTab, css, open_tab }

with test_tabs

const notice = "That link couldn’t be read, so here’s lesson 1."

fn expect_lesson(tab: BrowserTab, number: Int, has_notice: Bool) {
  expect tab.texts(css(".lesson[aria-current]")) == ["{number}"]
  expect tab.is_visible(notice) == has_notice
}

test "a damaged link opens lesson 1 with a notice, which goes once lesson 2 is opened" {
  tab = open_tab(each("/?mystery=12.", "/?lesson=9", "/?pattern=rib&stitch=twisted&column=5&down="))
  expect_lesson(tab, 1, true)
  tab.click("Lesson 2: A stray bump")
  expect_lesson(tab, 2, false)
}

test "the bare address has no notice, and other parameters are ignored" {
  (link, number) = each(("/", 1), ("/?from=group", 1), ("/?lesson=3&from=group", 3))
  expect_lesson(open_tab(link), number, false)
}
