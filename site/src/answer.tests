import test_tabs { BrowserTab, css, role }
import ./play { build_bridge, drill, handle, name_year, open_game, slide_to_column, years_of }

with test_tabs

fn outcome(tab: BrowserTab) -> List<Text> {
  [tab.name_of(css(".stars"))] + tab.texts(css(".outcome h2, .outcome .reason"))
}

test "a bridge within a core of par earns three stars" {
  set_time_limit(2m)
  tab = open_game()
  build_bridge(tab)
  drill(tab, "East", 50)
  expect tab.attribute(handle("Sled core"), "aria-valuetext")
    == "2009 to 1998, with the sled at 1999"
  name_year(tab, 1999)
  expect outcome(tab) == [
    "3 of 3 stars",
    "Yes, the sled was lost in 1999.",
    "You bridged it with 4 cores, where par is 3.",
  ]
  expect tab.count(css(".won")) == 3 and tab.is_focused(css(".outcome"))
}

test "one core more earns two" {
  set_time_limit(2m)
  tab = open_game()
  build_bridge(tab)
  drill(tab, "East", 50)
  drill(tab, "East", 60)
  name_year(tab, 1999)
  expect outcome(tab) == [
    "2 of 3 stars",
    "Yes, the sled was lost in 1999.",
    "You bridged it with 5 cores. Do it with 4 for the third star.",
  ]
}

test "a guess has to be confirmed, and a right one earns a star" {
  tab = open_game()
  name_year(tab, 1999)
  expect tab.has_text(role(:dialog), "Your bridge doesn't reach the sled yet.")
  tab.click("Keep working")
  expect tab.count(css(".outcome")) == 0
  tab.click("Date the sled")
  tab.click("Name 1999")
  expect outcome(tab)[0] == "1 of 3 stars"
}

test "a bridge that the player left unfinished isn't credited when the cores move into place" {
  set_time_limit(2m)
  tab = open_game()
  build_bridge(tab)
  slide_to_column(tab, "Sled core", 20)
  name_year(tab, 1999)
  tab.click("Name 1999")
  expect outcome(tab)[0] == "1 of 3 stars"
}

test "a year that the bridge contradicts is queried" {
  set_time_limit(2m)
  tab = open_game()
  build_bridge(tab)
  name_year(tab, 1997)
  expect tab.has_text(role(:dialog), "Your bridge puts the sled in 1999.")
  tab.click("Name 1997")
  expect outcome(tab) == [
    "0 of 3 stars",
    "The sled was lost in 1999, not 1997.",
    "You were 2 years out. Your cores now lie at their true years.",
  ]
}

test "a wrong year is answered with the true one, how far out it was, and the sled's cargo" {
  tab = open_game()
  name_year(tab, 2000)
  tab.click("Name 2000")
  expect tab.texts(css(".account > *")) == [
    "The sled was lost in 1999, not 2000.",
    "You were 1 year out. Your cores now lie at their true years.",
    "Under its tarpaulin is a sack of mail. The top letter begins, “Home by spring.”",
  ]
}

test "a blank, half-typed or impossible year isn't taken" {
  tab = open_game()
  for typed in ["", "19", "1993", "2028", "1999.5"] {
    tab.type("The sled's year", typed)
    tab.click("Date the sled")
    expect tab.count(css("dialog, .outcome")) == 0
  }
}

test "afterward, the cores lie at their true years and nothing can be changed" {
  tab = open_game()
  name_year(tab, 2005)
  tab.click("Name 2005")
  tab.press_in(handle("Sled core"), "left")
  expect years_of(tab, "Sled core") == "2009 to 1998"
    and years_of(tab, "Surface core") == "2027 to 2016"
  expect tab.texts(css(".gap")) == ["2 lost"]
  expect tab.count(css(".drill")) == 0 and tab.count(css(".gap button")) == 0
}
