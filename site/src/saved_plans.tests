// Opening what was saved before: by an older version of the page, or damaged since.
import json
import test_tabs { BrowserTab, css, open_tab }
import ./helpers { named, quartet, ribbon_labels, ticked, whole_box }

with test_tabs

test "a saved plan that breaks a rule is set aside, and the page says so" {
  tab = open_tab("/")
  tab.store(:local, "plan", json.encode(quartet()).replace(`"money":100`, `"money":90`))
  tab.reload()
  expect tab.has_text(css(".alert"), "couldn’t be read") and named(tab)[0] == "Marta"
}

// Opens a plan as an earlier version wrote it, from a link or from the browser's storage.
fn open_earlier(
  roster: Str,
  together: Str,
  is_link: Bool,
  has_charter: Bool = false,
) -> BrowserTab {
  rules = `{"blend":{"equal":0,"work":0,"money":100},"majority":"more_than_half","head_count":0}`
  charters = if has_charter { `{"name":"Old","rules":` + rules + `}` } else { "" }
  plan = `{"roster":[`
    + roster
    + `],"rules":`
    + rules
    + `,"together":[`
    + together
    + `],"charters":[`
    + charters
    + `]}`
  if is_link { return open_tab("/#plan={plan.percent_encode()}") }
  tab = open_tab("/")
  tab.store(:local, "plan", plan)
  tab.reload()
  tab
}

test "an earlier plan in which Independent voted together opens with no bloc" {
  roster = [
    `{"name":"Ann","employer":"Independent","hours":0,"dollars":30}`,
    `{"name":"Bob","employer":"independent","hours":0,"dollars":30}`,
    `{"name":"Cal","employer":"Acme","hours":0,"dollars":40}`,
  ]

  tab = open_earlier(roster.join(","), `"Independent"`, is_link: each(false, true))
  expect ribbon_labels(tab) == ["Cal 40.0% 33.3%", "Ann 30.0% 33.3%", "Bob 30.0% 33.3%"]
  expect tab.is_visible("No two founders have the same employer.")
}

test "an earlier plan whose names differ only by an invisible character still opens, as it was" {
  roster = [
    `{"name":"Ann","employer":"","hours":0,"dollars":30}`,
    `{"name":"Ann\u200b","employer":"","hours":0,"dollars":10}`,
  ]

  tab = open_earlier(roster.join(","), "", is_link: each(false, true))
  expect ribbon_labels(tab) == ["Ann 75.0% 100%", "Ann\u{200B} 25.0% 0%"]
}

test "a plan from before there were requirements gets the first two alone" {
  roster = `{"name":"Ann","employer":"","hours":0,"dollars":30}`
  tab = open_earlier(roster, "", is_link: each(false, true))
  expect ribbon_labels(tab) == ["Ann 100% 100%"]
  expect ticked(tab) == (true, true, false, "50")
}

test "a plan from before there were whole votes opens without them, and so do its charters" {
  roster = `{"name":"Ann","employer":"","hours":0,"dollars":30}`
  tab = open_earlier(roster, "", is_link: each(false, true), has_charter: true)
  expect not tab.is_checked(whole_box)
  expect tab.texts(css(".clause"))
    == List.filled(2, "Weight is 100% money. Passing takes over half of it.")
}
