import test_tabs { BrowserTab, css, open_tab }
import ../helpers { open_group, open_with, quartet }
import ../rules/model

with test_tabs

fn in_favor(tab: BrowserTab) -> List<Text> { tab.texts(css(".vote[aria-pressed=true] .name")) }

test "the map marks the followed voter's decisive coalitions" {
  // Ann and Cal make the columns 0, 20, 40 and 60. Bob and Dot make the rows 40, 30, 10 and 0.
  tab = open_with(quartet())
  expect tab.attribute(css("path.decisive"), "d") == "M2 0H3v1H2zM2 1H4v1H2zM3 2H4v1H3zM3 3H4v1H3z"
  expect tab.attribute(css("path.won"), "d") == "M1 0H2v1H1zM3 0H4v1H3z"
  expect tab.texts(css(".count span")) == ["is decisive in 5 of 16 coalitions."]
  tab.type("Voter to follow", "Dot")
  expect tab.attribute(css("path.decisive"), "d") == "M1 0H2v1H1z"
  tab.click("Show me one")
  expect in_favor(tab) == ["Bob", "Cal", "Dot"]
  ring = tab.attribute(css(".tried"), "style") else ""
  expect ring.contains("left: 37.5%") and ring.contains("top: 12.5%")
}

test "pressing a square tries that coalition" {
  tab = open_with(quartet())
  tab.point_at(css(".squares svg"), 2.5, 1.5)
  tab.pointer_down()
  tab.pointer_up()
  expect in_favor(tab) == ["Ann", "Bob"]
}

test "a followed founder is followed into a bloc" {
  tab = open_with(quartet())
  tab.type("Voter to follow", "Bob")
  tab.click("Acme votes together")
  expect tab.texts(css(".count span")) == ["is decisive in 3 of 8 coalitions."]
}

test "someone whose vote never matters has nothing to show" {
  tab = open_tab("/")
  tab.type("Voter to follow", "Kofi")
  expect tab.is_disabled("Show me one") and tab.attribute(css("path.decisive"), "d") == ""
}

// How many squares a path covers. Each run of them is written like "M2 0H3v1H2z".
fn area(tab: BrowserTab, shade: Str) -> Int {
  path = tab.attribute(css("path.{shade}"), "d") else panic("there's no such path")
  path.split('z').list().filter(run => not run.is_empty()).sum(run => {
    [_, end, start] = run.replace("v1", "").split('H').list() else panic("that isn't a run")
    (end.to_int() else panic("no end")) - (start.to_int() else panic("no start"))
  })
}

test "for fourteen people at the limits, the map has as many decisive squares as the model" {
  set_time_limit(120s)
  group = model.at_the_limits(:more_than_half, head_count: 7, blocs: each(0, 2))
  tab = open_group(group)
  for voter in group.standings().first_items(3) {
    tab.type("Voter to follow", voter.name)
    expect area(tab, "decisive") == voter.decisive
    winning = area(tab, "decisive") + area(tab, "won")
    expect tab.has_text(css("#checked"), "and {winning.with_commas()} of them can pass")
  }
}
