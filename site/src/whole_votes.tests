// Whole votes, where they meet the rest of the page.
import test_tabs { BrowserTab, css, open_tab, wait }
import ./helpers {
  column_texts, link_from, named, open_in_whole_votes, paste_list, ribbon_labels, save_as,
  set_majority, start_over, the_four, verdict_lines, whole_box,
}
import ./rules/charter { Majority }

with test_tabs

const by_half = "Weight is 100% money. Passing takes over half of it."

fn clause(tab: BrowserTab) -> Text { tab.texts(css(".draft .clause")).join("") }

test "the rules give the majority in whole votes, while the box is ticked" {
  tab = open_in_whole_votes(the_four)
  expect clause(tab) == "{by_half} In whole votes, the majority is 51 of 100."
  tab.type("Head count", "3")
  expect clause(tab)
    == "Weight is 100% money. Passing takes over half of it, and at least 3 people. In whole votes, the majority is 51 of 100."
  tab.type("Head count", "0")
  tab.click(whole_box)
  expect clause(tab) == by_half
}

test "the majority is the fewest votes that reach it, out of however many there are" {
  (three, eight) = ("Ann\nBob\nCal", "A\nB\nC\nD\nE\nF\nG\nH")
  uneven = "Ann,,0,392\nBob,,0,344\nCal,,0,250\nDot,,0,10\nEve,,0,4"
  (list, majority, words, figures) = each(
    (the_four, Majority.two_thirds, "at least two thirds", "67 of 100"),
    (the_four, Majority.at_least(75), "at least 75%", "75 of 100"),
    (three, Majority.more_than_half, "over half", "50 of 99"),
    (three, Majority.two_thirds, "at least two thirds", "66 of 99"),
    (eight, Majority.more_than_half, "over half", "53 of 104"),
    (eight, Majority.at_least(75), "at least 75%", "78 of 104"),
    (uneven, Majority.more_than_half, "over half", "50 of 99"),
    ("Ann", Majority.at_least(100), "at least 100%", "100 of 100"),
  )

  tab = open_in_whole_votes(list)
  set_majority(tab, majority)
  expect clause(tab)
    == "Weight is 100% money. Passing takes {words} of it. In whole votes, the majority is {figures}."
}

test "in whole votes, the example still has a veto, but every vote matters" {
  tab = open_tab("/")
  tab.click(whole_box)
  expect column_texts(tab, 5).join(" ") == "34 30 6 5 4 5 4 3 3 3 1 1"
  expect clause(tab).ends_with(" the majority is 66 of 99.") and named(tab) == ["Marta", "Nobody"]
  expect tab.has_text(css(".advice"), "with a majority from over half to 65%.")
  tab.click("Find the nearest rules")
  wait(1s)
  expect tab.texts(css(".answer p")) == [
    "Weight is 10% equal, 45% work and 45% money. Passing takes at least 54% of it. In whole votes, the majority is 54 of 99.",
  ]
}

// Dot's 0.4% settles any tie among the others, but it rounds to no vote.
const tie_breaker = "Ann,,0,249\nBob,,0,249\nCal,,0,249\nEve,,0,249\nDot,,0,4"

test "the picture, the names, the chart, the verdict and each charter go by their own votes" {
  tab = open_in_whole_votes(tie_breaker)
  expect ribbon_labels(tab)[3..] == ["Eve 25.0% 25.0%", "Dot 0% 0%"]
  expect named(tab) == ["Nobody", "Dot"]
  expect tab.attribute(css(".stop:first-child"), "data-tip")
    == "At over half. Veto: nobody. No say: Dot."
  expect verdict_lines(tab) == ["Fails your requirements.", "With everyone apart, Dot has no say."]
  save_as(tab, "Whole")
  tab.click(whole_box)
  expect ribbon_labels(tab)[3..] == ["Eve 24.9% 20.0%", "Dot 0.4% 20.0%"]
  expect verdict_lines(tab) == ["Meets your requirements."]
  expect tab.texts(css(".draft dd")) == ["nobody", "nobody"]
  expect tab.texts(css(".saved dd")) == ["nobody", "Dot"]
  expect tab.texts(css(".saved .finding")) == ["Fails your requirements."]
}

test "a bloc with more exact weight but fewer votes is shown as the lighter voter" {
  // Acme has 50.2% under the blend, but 16, 16 and 17 votes to Dot's 50.
  tab = open_in_whole_votes("Ann,Acme,0,164\nBob,Acme,0,164\nCal,Acme,0,174\nDot,,0,498")
  tab.click("Acme votes together")
  expect ribbon_labels(tab) == ["Dot 50.5% 100%", "Acme bloc 49.5% 0%"]
  expect tab.texts(css(".draft .held"))
    == ["0% of the power, on 49.5% of the weight", "0% of the power, on 49.5% of the weight"]
}

test "the search answers in whole votes, and using its answer leaves the box ticked" {
  tab = open_in_whole_votes(tie_breaker)
  tab.click("Keep the head count")
  tab.click("Find the nearest rules")
  wait(1s)
  found = "Weight is 5% equal and 95% money. Passing takes over half of it. In whole votes, the majority is 51 of 101."
  expect tab.texts(css(".answer p")) == [found]
  tab.click("Use these rules")
  expect tab.is_checked(whole_box) and clause(tab) == found
  expect verdict_lines(tab) == ["Meets your requirements."]
}

test "a charter keeps whole votes, and gives them for today's founders" {
  tab = open_in_whole_votes(the_four)
  save_as(tab, "Whole")
  expect tab.is_visible("in use")
  tab.click(whole_box)
  expect tab.texts(css(".saved .clause"))
    == ["{by_half} In whole votes, the majority is 51 of 100."]
  expect not tab.is_visible("in use")
  paste_list(tab, "Ann\nBob\nCal")
  expect tab.texts(css(".saved .clause")) == ["{by_half} In whole votes, the majority is 50 of 99."]
  tab.click("Use Whole")
  expect tab.is_checked(whole_box)
  tab.click("Undo")
  expect not tab.is_checked(whole_box)
}

test "the box outlasts other changes and a reload, travels in a link, and is cleared by starting over" {
  tab = open_in_whole_votes(the_four)
  tab.type("Equal votes", "30")
  set_majority(tab, :at_least(55))
  tab.type("Head count", "2")
  tab.click("Acme votes together")
  tab.click("Remove Dot")
  tab.reload()
  expect tab.is_checked(whole_box)
  expect open_tab(link_from(tab), browser: "friend").is_checked(whole_box)
  start_over(tab)
  expect not tab.is_checked(whole_box)
  tab.click("Undo")
  expect tab.is_checked(whole_box)
}

test "another tab's tick shows here, and withdraws Undo" {
  (tab, other) = (open_in_whole_votes(the_four), open_tab("/"))
  tab.click("Remove Dot")
  expect tab.is_visible("Undo")
  other.click(whole_box)
  wait(1s)
  expect not tab.is_checked(whole_box) and not tab.is_visible("Undo")
}
