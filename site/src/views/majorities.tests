import test_tabs { css }
import ../helpers { open_with, quartet, readings }

with test_tabs

test "the chart says which majorities avoid both a veto and a wasted vote" {
  // Ann has a veto past 60%. From 81% to 90% the other three are needed, and are enough.
  tab = open_with(quartet())
  expect tab.texts(css(".advice"))
    == ["Nobody has a veto and every vote matters with a majority from over half to 60%."]
  expect tab.count(css(".stop .has-veto")) == 41 and tab.count(css(".stop .wasteful")) == 10
  expect tab.attribute(css(".stop:nth-child(42)"), "data-tip")
    == "At 90%. Veto: Ann, Bob and Cal. No say: Dot."
  tab.click("Acme votes together")
  expect tab.texts(css(".advice")) == [
    "With these weights and this head count, every majority gives someone a veto or leaves someone with no say.",
  ]
}

test "a layer is as thick as its voter's power at each majority" {
  tab = open_with(quartet())
  ann = tab.attribute(css(".chart path:first-child"), "d") else ""
  for bottom_edge in ["V41.7H0", "V41.7H10", "V50.0H11", "V33.3H41", "V25.0H51"] {
    expect ann.contains(bottom_edge)
  }

  expect tab.texts(css(".chart .names span")) == ["Ann", "Bob", "Cal", "Dot"]
}

test "pressing a column sets its majority" {
  tab = open_with(quartet())
  tab.click(css(".stop:nth-child(27)"))
  expect readings(tab)[3] == "75%"
  expect tab.texts(css(".stop.chosen .tick")) == ["75%"]
}
