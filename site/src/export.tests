import test_tabs { becomes_true, css, open_tab, wait }

with test_tabs

test "the saved plate is a large PNG with the mushroom's name" {
  set_time_limit(2m)
  tab = open_tab("/")
  tab.type("Name", "Elf")
  tab.click("Save the plate")

  // The PNG takes real time to make, which the test's clock outruns. The time limit ends this.
  while tab.downloads().is_empty() { wait(100ms) }
  expect tab.downloads().size == 1
  file = tab.downloads()[0]
  expect file.name == "Elf.png" and file.body[1..4] == "PNG".bytes
  expect file.body.be32(16) == 4500 and file.body.be32(20) == 3375
}

test "a link that's copied straight after a change gives a friend the same mushroom" {
  tab = open_tab("/")
  tab.type("Cap width", "77")
  tab.click("Copy link")
  expect tab.has_text(css(".toast"), "copied")
  copied = tab.copied() else panic("nothing was copied")
  expect copied.starts_with("http") and copied.ends_with(tab.address())
  friend = open_tab(tab.address(), browser: "friend")
  expect friend.value("Cap width") == "77"
  expect friend.name_of(css("canvas")) == tab.name_of(css("canvas"))
}
