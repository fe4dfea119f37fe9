import test_tabs { css, open_tab, wait }

with test_tabs

test "Find another gives a new mushroom each time, and Undo brings hers back" {
  tab = open_tab("/")
  expect tab.is_disabled("Undo") and tab.is_disabled("Redo")
  tab.type("Name", "Elf")
  hers = tab.name_of(css("canvas"))
  tab.click("Find another")
  found = tab.name_of(css("canvas"))
  expect found != hers and tab.value("Name") == ""
  tab.click("Find another")
  expect tab.name_of(css("canvas")) != found
  tab.click("Undo")
  tab.press("ctrl+z")
  expect tab.name_of(css("canvas")) == hers and tab.value("Name") == "Elf"
  expect tab.is_checked("Verdigris cap") and tab.value("Cap width") == "110"
  tab.press("ctrl+shift+z")
  expect tab.name_of(css("canvas")) == found
}

test "a whole drag is one step, and a new change ends what could be redone" {
  tab = open_tab("/")
  tab.click("Plum cap")
  tab.point_at("Cap width", 20.0, 12.0)
  tab.pointer_down()
  for x in [40.0, 120.0, 400.0] { tab.point_at("Cap width", x, 12.0) }
  tab.pointer_up()
  tab.press_in("Dome", "end")
  tab.click("Undo")
  expect tab.value("Cap width") == "160" and tab.value("Dome") == "45"
  tab.click("Undo")
  expect tab.value("Cap width") == "110" and tab.is_checked("Plum cap") and tab.is_enabled("Redo")
  tab.type("Name", "E")
  expect tab.is_disabled("Redo")
}

test "a reload keeps the mushroom, with a name that's only half typed" {
  tab = open_tab("/")
  tab.click("Find another")
  tab.type("Name", "É & #1")
  before = tab.name_of(css("canvas"))
  wait(1s)
  tab.reload()
  expect tab.name_of(css("canvas")) == before and tab.value("Name") == "É & #1"
  expect tab.count(css(".toast")) == 0
}

test "a damaged link says so, and still gives a mushroom" {
  tab = open_tab("/?plate=27_plum")
  expect tab.has_text(css(".toast"), "That link is damaged")
  expect tab.is_checked("Verdigris cap")
}
