import test_tabs { BrowserTab, css, open_tab }
import ../helpers {
  column_texts, open_group, open_in_whole_votes, open_with, paste_list, quartet, ribbon_labels,
  seven_pairs, the_four, type_employer, whole_box,
}
import ../rules/model

with test_tabs

test "the table has each founder's contributions, weight, count and power" {
  tab = open_with(quartet())
  expect List.filled_by(7, at => column_texts(tab, at + 1).join(" ")) == [
    "Cal Ann Dot Bob",
    "Acme Independent Independent Acme",
    "30 10 40 20",
    "$200 $400 $100 $300",
    "20.0% 40.0% 10.0% 30.0%",
    "3 5 1 3",
    "25.0% 41.7% 8.3% 25.0%",
  ]
}

test "a bloc's members keep their weights, and show no power of their own" {
  tab = open_with(quartet())
  tab.click("Acme votes together")
  expect column_texts(tab, 5) == ["20.0%", "40.0%", "10.0%", "30.0%"]
  expect column_texts(tab, 7) == ["in a bloc", "20.0%", "20.0%", "in a bloc"]
}

test "for fourteen people, the table's weights, counts and powers are the model's" {
  set_time_limit(120s)
  group = [
    model.at_the_limits(:more_than_half, head_count: 0, blocs: 1),
    model.draw_group(1, 14),
  ][each(0, 1)]
  tab = open_group(group)
  (weights, counts, powers) = (column_texts(tab, 5), column_texts(tab, 6), column_texts(tab, 7))
  for voter in group.standings() {
    for member in voter.members {
      expect weights[member] == group.weight_text([member])
      expect "{counts[member]} {powers[member]}"
        == if voter.members.size > 1 {
          "– in a bloc"
        } else {
          "{voter.decisive.with_commas()} {voter.power}"
        }
    }
  }
}

fn headings(tab: BrowserTab) -> Text { tab.texts(css("#founders th")).join(", ") }

test "the table has a column of votes just while they're in use, with each member's own" {
  tab = open_in_whole_votes(the_four)
  expect headings(tab).starts_with("Name, Employer, Hours, Money, Votes, Weight, Decisive in")
  expect column_texts(tab, 5) == ["40", "30", "20", "10"]
  tab.click("Acme votes together")
  expect column_texts(tab, 5) == ["40", "30", "20", "10"]
  expect column_texts(tab, 8) == ["in a bloc", "in a bloc", "0%", "0%"]
  tab.click(whole_box)
  expect headings(tab).starts_with("Name, Employer, Hours, Money, Weight, Decisive in")
  expect column_texts(tab, 5) == ["40.0%", "30.0%", "20.0%", "10.0%"]
}

test "equals get the same votes, and a weight is a share of all the votes" {
  (list, votes, weights) = each(
    ("Ann\nBob\nCal", "33 33 33", "33.3% 33.3% 33.3%"),
    (
      "A\nB\nC\nD\nE\nF\nG\nH",
      "13 13 13 13 13 13 13 13",
      "12.5% 12.5% 12.5% 12.5% 12.5% 12.5% 12.5% 12.5%",
    ),
    (
      "Ann,,0,392\nBob,,0,344\nCal,,0,250\nDot,,0,10\nEve,,0,4",
      "39 34 25 1 0",
      "39.4% 34.3% 25.3% 1.0% 0%",
    ),
  )

  tab = open_in_whole_votes(list)
  expect column_texts(tab, 5).join(" ") == votes and column_texts(tab, 6).join(" ") == weights
}

test "for fourteen people, the table's votes are the model's, and add up to the total that's shown" {
  set_time_limit(120s)
  groups = [model.at_the_limits(:more_than_half, head_count: 0, blocs: 1)].list()
    + List.filled_by(5, seed => model.draw_group(u64(seed), 14))
  group = groups[each(0..6)].with_whole_votes(true)
  tab = open_group(group)
  expect column_texts(tab, 5) == group.votes().map(votes => "{votes}")
  expect tab.texts(css(".draft .clause"))[0].ends_with(" of {group.votes().sum()}.")
}

test "with votes, the table fits a phone even with the longest names, and its pane on a laptop" {
  set_time_limit(120s)
  tab = open_tab("/")
  tab.click(whole_box)
  width = each(360, 1220)
  if width == 360 {
    long = "W".repeat(22)
    paste_list(tab, seven_pairs().replace("P", long).replace("E", long))
  }

  tab.resize(width, 740)
  expect tab.is_visible(css("#founders tbody tr:first-child td:nth-child(5)"))
  expect not tab.overflows_horizontally(css("html"))
  expect tab.bounding_box(css("#founders table")).width
    <= tab.bounding_box(css("#founders > header")).width
}

test "a table that's sorted by votes goes back to its own order when they go" {
  tab = open_in_whole_votes(the_four)
  tab.click(css("#founders th button", text: "Votes"))
  expect column_texts(tab, 1) == ["Dot", "Cal", "Bob", "Ann"]
  tab.click(whole_box)
  expect column_texts(tab, 1) == ["Ann", "Bob", "Cal", "Dot"]
  tab.resize(360, 740)
  expect tab.texts(css("#founders select")) == ["Default order"]
}

test "a removal can be undone, and the last founder can't be removed" {
  tab = open_with(quartet())
  tab.click("Acme votes together")
  tab.click("Remove Bob")
  expect ribbon_labels(tab) == ["Ann 57.1% 100%", "Cal 28.6% 0%", "Dot 14.3% 0%"]
  tab.click("Undo")
  expect ribbon_labels(tab)[0] == "Acme bloc 50.0% 60.0%"
  for name in ["Ann", "Bob", "Cal"] { tab.click("Remove {name}") }
  expect tab.is_disabled("Remove Dot")
}

test "a bloc that has lost its people doesn't come back unasked" {
  tab = open_with(quartet())
  tab.click("Acme votes together")
  tab.click("Remove Bob")
  tab.click("Edit Dot")
  type_employer(tab, "Acme")
  tab.click("Save founder")
  expect not tab.is_checked("Acme votes together")
}
