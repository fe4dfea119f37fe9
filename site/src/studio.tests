import random
import test_tabs { BrowserTab, css, open_tab, wait }
import ./samples { scarlet }

with test_tabs

test "Find another gives a new mushroom each time, and Undo brings hers back" {
  set_time_limit(2m)
  tab = open_tab("/")
  expect tab.is_disabled("Undo") and tab.is_disabled("Redo")
  tab.type("Name", "Elf")
  hers = tab.name_of(css("canvas"))
  tab.click("Find another")
  found = tab.name_of(css("canvas"))
  expect found != hers and tab.value("Name") == ""
  tab.click("Find another")
  expect tab.name_of(css("canvas")) != found
  tab.click("Undo")
  tab.press("ctrl+z")
  expect tab.name_of(css("canvas")) == hers and tab.value("Name") == "Elf"
  expect tab.is_checked("Verdigris cap") and tab.value("Cap width") == "110"
  tab.press("ctrl+shift+z")
  expect tab.name_of(css("canvas")) == found
}

// Names Scarlet and finds another, whose address is returned.
fn name_and_find_another(tab: BrowserTab) -> Text {
  tab.type("Name", "Morel")
  tab.click("Find another")
  tab.address()
}

test "in Name, the Undo keys take back a name and bring back a mushroom that was undone" {
  set_time_limit(2m)
  tab = open_tab("/?plate={scarlet}")
  found = name_and_find_another(tab)
  tab.click("Undo")
  tab.click("Name")
  tab.press("ctrl+z")
  expect tab.address() == "/?plate={scarlet}" and tab.value("Name") == ""
  tab.press("ctrl+shift+z")
  expect tab.address() == "/?plate={scarlet}&name=Morel" and tab.value("Name") == "Morel"
  tab.press("ctrl+shift+z")
  expect tab.address() == found
}

test "in Name, the Undo keys go back past Find another, and forward again" {
  set_time_limit(2m)
  tab = open_tab("/?plate={scarlet}")
  found = name_and_find_another(tab)
  tab.click("Name")
  tab.press("ctrl+z")
  expect tab.address() == "/?plate={scarlet}&name=Morel" and tab.value("Name") == "Morel"
  tab.press("ctrl+z")
  expect tab.value("Name") == "" and tab.is_disabled("Undo")
  for _ in 0..2 { tab.press("ctrl+shift+z") }
  expect tab.address() == found and tab.value("Name") == ""
}

test "wherever the focus is, the Undo keys walk through just what she chose, and lose none of it" {
  set_time_limit(5m)
  tab = open_tab("/?plate={scarlet}")
  places = ["Name", "Cap width", "Name", "Paper", "Name", "Stem ring", "Name", "Save the plate"]
  var dice = random.new(1), at = 0
  var chosen: List<(Text, Text)> = [(tab.address(), "")]
  for turn in 0..48 {
    place = places[turn % places.size]
    match dice.below(8) {
      0..=2 => {
        tab.press_in(place, "ctrl+z")
        at = max(at - 1, 0)
      }
      3..=5 => {
        tab.press_in(place, "ctrl+shift+z")
        at = min(at + 1, chosen.size - 1)
      }
      else => {
        // Leaving the field first ends any name that was being typed. This one is left unfinished.
        if place == "Name" {
          tab.focus("Dome")
          tab.type("Name", "N{turn}")
        } else {
          tab.click("Find another")
        }

        at += 1
        chosen.truncate(at)
        chosen.push((tab.address(), tab.value("Name")))
      }
    }

    expect (tab.address(), tab.value("Name")) == chosen[at]
    expect tab.is_enabled("Undo") == (at > 0) and tab.is_enabled("Redo") == (at < chosen.size - 1)
  }
}

test "a whole drag is one step, and a new change ends what could be redone" {
  set_time_limit(2m)
  tab = open_tab("/")
  tab.click("Plum cap")
  tab.point_at("Cap width", 20.0, 12.0)
  tab.pointer_down()
  for x in [40.0, 120.0, 400.0] { tab.point_at("Cap width", x, 12.0) }
  tab.pointer_up()
  tab.press_in("Dome", "end")
  tab.click("Undo")
  expect tab.value("Cap width") == "160" and tab.value("Dome") == "45"
  tab.click("Undo")
  expect tab.value("Cap width") == "110" and tab.is_checked("Plum cap") and tab.is_enabled("Redo")
  tab.type("Name", "E")
  expect tab.is_disabled("Redo")
}

test "each notch of a held arrow key is a step" {
  set_time_limit(2m)
  tab = open_tab("/")
  tab.focus("Lean")
  tab.key_down("right")
  for _ in 0..2 { tab.key_repeat("right") }
  tab.key_up("right")
  for lean in ["28", "27", "26"] {
    expect tab.value("Lean") == lean
    tab.press("ctrl+z")
  }

  expect tab.value("Lean") == "25" and tab.is_disabled("Undo")
}

type Interruption = swatch | switch | find_another | dial | name

// A finger leaves the mouse and the keys free, and stays down whatever those do.
fn drag_to_end(tab: BrowserTab, dial: Str) {
  tab.finger_down(dial, 80.0, 12.0)
  tab.finger_move(dial, 400.0, 12.0)
}

test "an unfinished drag is a step of its own when another control changes" {
  set_time_limit(3m)
  tab = open_tab("/")

  // Having used a control before makes no difference.
  tab.press_in("Stem height", "home")
  at_first = tab.name_of(css("canvas"))
  drag_to_end(tab, "Cap width")
  dragged = tab.name_of(css("canvas"))
  expect dragged.contains("Cap 160 mm")
  match each(Interruption.all) {
    :swatch => tab.click("Plum cap")
    :switch => tab.click("Stem ring")
    :find_another => tab.click("Find another")
    :dial => tab.press_in("Stem height", "end")
    :name => tab.type("Name", "Elf")
  }

  interrupted = tab.name_of(css("canvas"))
  expect interrupted != dragged
  tab.finger_up()
  tab.click("Undo")
  expect tab.name_of(css("canvas")) == dragged
  tab.click("Undo")
  expect tab.name_of(css("canvas")) == at_first
  tab.click("Redo")
  expect tab.name_of(css("canvas")) == dragged
  tab.click("Redo")
  expect tab.name_of(css("canvas")) == interrupted and tab.is_disabled("Redo")
}

test "a choice of sheet in the middle of a drag is a step of its own" {
  set_time_limit(2m)
  tab = open_tab("/")
  drag_to_end(tab, "Cap width")
  tab.click("White")
  tab.finger_up()
  tab.click("Undo")
  expect tab.value("Cap width") == "160" and tab.is_checked("Tinted")
  tab.click("Undo")
  expect tab.value("Cap width") == "110" and tab.is_disabled("Undo")
}

test "two dials that are dragged at once don't make a step of every move" {
  set_time_limit(2m)
  tab = open_tab("/")
  drag_to_end(tab, "Cap width")
  tab.point_at("Dome", 20.0, 12.0)
  tab.pointer_down()
  for x in [40.0, -10.0] {
    tab.finger_move("Cap width", x, 12.0)
    tab.point_at("Dome", x, 12.0)
  }

  tab.pointer_up()
  tab.finger_up()
  expect tab.value("Cap width") == "50" and tab.value("Dome") == "0"
  tab.click("Undo")
  expect tab.value("Cap width") == "160" and tab.value("Dome") == "45"
  tab.click("Undo")
  expect tab.value("Cap width") == "110" and tab.is_disabled("Undo")
}

test "Undo in the middle of a drag takes back just that drag" {
  set_time_limit(2m)
  tab = open_tab("/")
  tab.click("Plum cap")
  drag_to_end(tab, "Cap width")
  tab.click("Undo")
  tab.finger_up()
  expect tab.value("Cap width") == "110" and tab.is_checked("Plum cap")
  tab.click("Redo")
  expect tab.value("Cap width") == "160"
}

test "a reload keeps the mushroom, with a name that's only half typed" {
  tab = open_tab("/")
  tab.click("Find another")
  tab.type("Name", "É & #1")
  before = tab.name_of(css("canvas"))
  wait(1s)
  tab.reload()
  expect tab.name_of(css("canvas")) == before and tab.value("Name") == "É & #1"
  expect tab.count(css(".toast")) == 0
}

test "a reload straight after she types a name keeps all of it" {
  tab = open_tab("/")
  tab.type("Name", "Elf cup")
  tab.reload()
  expect tab.value("Name") == "Elf cup"
}

test "a damaged link says so, and still gives a mushroom" {
  tab = open_tab("/?plate=27_plum")
  expect tab.has_text(css(".toast"), "That link is damaged")
  expect tab.is_checked("Verdigris cap")
}

test "a link with a damaged mushroom loses its name" {
  expect open_tab("/?plate=27_plum&name=Elf").value("Name") == ""
}

test "a link's name is cut to 240 bytes, between two characters and with no warning" {
  (given, kept) =
    each(("a".repeat(250), "a".repeat(240)), ("a" + "茸".repeat(80), "a" + "茸".repeat(79)))
  tab = open_tab("/?plate={scarlet}&name={given}")
  expect tab.value("Name") == kept and tab.count(css(".toast")) == 0
}
