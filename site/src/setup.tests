import test_tabs { css, role, wait }
import ./play { build_bridge, drill, name_year, open_game }

with test_tabs

const warning = "The expedition that you're on will be abandoned."

test "a new expedition clears the bench, the drill and a half-typed year" {
  tab = open_game()
  drill(tab, "West", 170)
  tab.type("The sled's year", "19")
  play.set_out(tab, "Deep ice", 77)
  expect tab.is_visible("Deep ice · Valley 77") and tab.count(role(:dialog)) == 0
  expect tab.texts(css(".caption b")) == ["Surface core", "Sled core"]
  expect tab.value("Depth") == "0" and tab.value("The sled's year") == ""
  expect tab.is_visible("Stuck? The lamp gives hints.")
}

// The other tests of the valleys run natively. This one's layers are in rules/atlas.tests.
test "a friend's browser makes the valley that the number has always meant" {
  tab = open_game()
  play.set_out(tab, "Old hand", 7)
  expect tab.name_of(css("#valley"))
    == "West Glacier is 36.1 m deep, with ash at 8.1 m, 16.3 m, 22.8 m, 30.4 m, and the sled at "
      + "30.3 m. East Glacier is 36.5 m deep, with ash at 14.4 m, 24.7 m, 30.5 m."
  expect tab.is_visible("10 cores left · par 5")
}

test "the dialog warns of work that would be lost, and Cancel keeps it" {
  tab = open_game()
  tab.click("New expedition")
  expect not tab.is_visible(warning)
  tab.press("escape")
  drill(tab, "East", 0)
  tab.click("New expedition")
  expect tab.is_visible(warning)
  tab.click("Cancel")
  expect tab.is_visible("First season · Valley 1") and tab.count(css(".lane")) == 3
}

test "a valley that doesn't exist is refused, with the range" {
  tab = open_game()
  tab.click("New expedition")
  expect tab.count(css("dialog [role=alert]")) == 0
  for typed in ["", "0", "10000", "ice"] {
    tab.type("Valley", typed)
    tab.click("Set out")
    expect tab.count(role(:dialog)) == 1
    expect tab.texts(css("dialog [role=alert]")) == ["Pick a valley from 1 to 9,999."]
  }

  tab.type("Valley", "9,999")
  expect tab.count(css("dialog [role=alert]")) == 0
  tab.click("Set out")
  expect tab.is_visible("First season · Valley 9999")
}

test "after a bridge, the next level is offered" {
  set_time_limit(2m)
  tab = open_game()
  build_bridge(tab)
  name_year(tab, 1999)
  tab.click("New expedition")
  expect tab.is_checked("Old hand") and not tab.is_visible(warning)
  tab.click("Set out")
  expect tab.count(css(".outcome")) == 0 and tab.is_enabled(css(".drill"))
}

test "after a right guess, the same level is offered, and another valley has another cargo" {
  tab = open_game()
  name_year(tab, 1999)
  tab.click("Name 1999")
  expect tab.name_of(css(".stars")) == "1 of 3 stars"
  tab.click("New expedition")
  expect tab.is_checked("First season") and not tab.is_checked("Old hand")
  tab.type("Valley", "12")
  tab.click("Set out")
  name_year(tab, 2027)
  tab.click("Name 2027")
  expect tab.texts(css(".account > :last-child"))
    == ["It carries eleven tins of peaches, and no can opener."]
}

test "Enter, pressed twice on New expedition, doesn't throw a game away" {
  tab = open_game()
  drill(tab, "West", 110)
  tab.press_in("New expedition", "enter")
  wait(each(200ms, 2s))
  tab.press("enter")
  for _ in 0..2 {
    expect tab.is_visible("First season · Valley 1") and tab.is_visible("6 cores left · par 3")
    expect tab.is_visible(play.handle("Core 1"))
    tab.reload()
  }
}

test "Enter in the Valley box still sets out, and so does a second Enter with nothing to lose" {
  tab = open_game()
  drill(tab, "West", 110)
  tab.click("New expedition")
  tab.type("Valley", "7")
  tab.press("enter")
  expect tab.is_visible("First season · Valley 7")
  tab.press_in("New expedition", "enter")
  offered = tab.value("Valley")
  tab.press("enter")
  expect offered != "7" and tab.is_visible("First season · Valley {offered}")
}

type Opening = click | enter | space | held_enter

// Both of the page's steps that can't be taken back come after a dialog.
test "however a dialog is opened, Enter pressed first thing in it never loses work" {
  set_time_limit(2m)
  opener = each("New expedition", "Date the sled")
  opening = Opening.all[each(0..Opening.all.size)]
  tab = open_game()
  play.set_out(tab, if opening == :click { "First season" } else { "Deep ice" }, 77)
  drill(tab, "West", 110)
  tab.type("The sled's year", "2000")
  saved = play.save_in(tab)
  if opening != :click { tab.focus(opener) }
  match opening {
    :click => tab.click(opener)
    :enter => tab.press("enter")
    :space => tab.press("space")
    :held_enter => tab.key_down("enter")
  }

  expect tab.count(css("dialog[open]")) == 1
  wait(if opening == :click { 5s } else { 0s })
  if opening == :held_enter { tab.key_repeat("enter") } else { tab.press("enter") }
  expect play.save_in(tab) == saved
}

test "nor does it when the warning comes later, because another tab has drilled" {
  set_time_limit(2m)
  first = open_game()
  second = open_game()
  first.press_in("New expedition", "enter")
  drill(second, "West", 110)
  wait(1s)
  expect first.is_visible(warning)
  first.press("enter")
  expect first.is_visible("First season · Valley 1") and first.is_visible("6 cores left · par 3")
}
