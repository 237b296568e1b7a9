import test_tabs { BrowserTab, css, open_tab }
import ../helpers {
  named, open_group, open_in_whole_votes, open_with, paste_list, quartet, ribbon_labels, save_as,
  seven_pairs, start_over, the_four, type_employer, whole_box,
}
import ../rules/model

with test_tabs

fn column_texts(tab: BrowserTab, number: Int) -> List<Text> {
  tab.texts(css("#founders tbody td:nth-child({number})"))
}

fn add(tab: BrowserTab, name: Str, dollars: Str = "") {
  tab.click("Add a founder")
  tab.type("Name", name)
  tab.type("Dollars given", dollars)
  tab.click("Save founder")
}

test "the table has each founder's contributions, weight, count and power" {
  tab = open_with(quartet())
  expect List.filled_by(7, at => column_texts(tab, at + 1).join(" ")) == [
    "Cal Ann Dot Bob",
    "Acme Independent Independent Acme",
    "30 10 40 20",
    "$200 $400 $100 $300",
    "20.0% 40.0% 10.0% 30.0%",
    "3 5 1 3",
    "25.0% 41.7% 8.3% 25.0%",
  ]
}

test "a bloc's members keep their weights, and show no power of their own" {
  tab = open_with(quartet())
  tab.click("Acme votes together")
  expect column_texts(tab, 5) == ["20.0%", "40.0%", "10.0%", "30.0%"]
  expect column_texts(tab, 7) == ["in a bloc", "20.0%", "20.0%", "in a bloc"]
}

test "for fourteen people, the table's weights, counts and powers are the model's" {
  set_time_limit(120s)
  group = [
    model.at_the_limits(:more_than_half, head_count: 0, blocs: 1),
    model.draw_group(1, 14),
  ][each(0, 1)]
  tab = open_group(group)
  (weights, counts, powers) = (column_texts(tab, 5), column_texts(tab, 6), column_texts(tab, 7))
  for voter in group.standings() {
    for member in voter.members {
      expect weights[member] == group.weight_text([member])
      expect "{counts[member]} {powers[member]}"
        == if voter.members.size > 1 {
          "– in a bloc"
        } else {
          "{voter.decisive.with_commas()} {voter.power}"
        }
    }
  }
}

fn headings(tab: BrowserTab) -> Text { tab.texts(css("#founders th")).join(", ") }

test "the table has a column of votes just while they're in use, with each member's own" {
  tab = open_in_whole_votes(the_four)
  expect headings(tab).starts_with("Name, Employer, Hours, Money, Votes, Weight, Decisive in")
  expect column_texts(tab, 5) == ["40", "30", "20", "10"]
  tab.click("Acme votes together")
  expect column_texts(tab, 5) == ["40", "30", "20", "10"]
  expect column_texts(tab, 8) == ["in a bloc", "in a bloc", "0%", "0%"]
  tab.click(whole_box)
  expect headings(tab).starts_with("Name, Employer, Hours, Money, Weight, Decisive in")
  expect column_texts(tab, 5) == ["40.0%", "30.0%", "20.0%", "10.0%"]
}

test "equals get the same votes, and a weight is a share of all the votes" {
  (list, votes, weights) = each(
    ("Ann\nBob\nCal", "33 33 33", "33.3% 33.3% 33.3%"),
    (
      "A\nB\nC\nD\nE\nF\nG\nH",
      "13 13 13 13 13 13 13 13",
      "12.5% 12.5% 12.5% 12.5% 12.5% 12.5% 12.5% 12.5%",
    ),
    (
      "Ann,,0,392\nBob,,0,344\nCal,,0,250\nDot,,0,10\nEve,,0,4",
      "39 34 25 1 0",
      "39.4% 34.3% 25.3% 1.0% 0%",
    ),
  )

  tab = open_in_whole_votes(list)
  expect column_texts(tab, 5).join(" ") == votes and column_texts(tab, 6).join(" ") == weights
}

test "for fourteen people, the table's votes are the model's, and add up to the total that's shown" {
  set_time_limit(120s)
  groups = [model.at_the_limits(:more_than_half, head_count: 0, blocs: 1)].list()
    + List.filled_by(5, seed => model.draw_group(u64(seed), 14))
  group = groups[each(0..6)].with_whole_votes(true)
  tab = open_group(group)
  expect column_texts(tab, 5) == group.votes().map(votes => "{votes}")
  expect tab.texts(css(".draft .clause"))[0].ends_with(" of {group.votes().sum()}.")
}

test "with votes, the table fits a phone even with the longest names, and its pane on a laptop" {
  set_time_limit(120s)
  tab = open_tab("/")
  tab.click(whole_box)
  width = each(360, 1220)
  if width == 360 {
    long = "W".repeat(22)
    paste_list(tab, seven_pairs().replace("P", long).replace("E", long))
  }

  tab.resize(width, 740)
  expect tab.is_visible(css("#founders tbody tr:first-child td:nth-child(5)"))
  expect not tab.overflows_horizontally(css("html"))
  expect tab.bounding_box(css("#founders table")).width
    <= tab.bounding_box(css("#founders > header")).width
}

test "a table that's sorted by votes goes back to its own order when they go" {
  tab = open_in_whole_votes(the_four)
  tab.click(css("#founders th button", text: "Votes"))
  expect column_texts(tab, 1) == ["Dot", "Cal", "Bob", "Ann"]
  tab.click(whole_box)
  expect column_texts(tab, 1) == ["Ann", "Bob", "Cal", "Dot"]
  tab.resize(360, 740)
  expect tab.texts(css("#founders select")) == ["Default order"]
}

test "a newcomer changes everyone's power" {
  tab = open_with(quartet())
  add(tab, " Eve ", "3000")
  expect ribbon_labels(tab)[..2] == ["Eve 75.0% 100%", "Ann 10.0% 0%"]
}

test "the form saves each of its fields" {
  tab = open_with(quartet())
  tab.click("Edit Ann")
  tab.type("Hours of work", "20000")
  tab.type("Dollars given", "1000000")
  tab.click("Save founder")
  expect List.filled_by(4, at => column_texts(tab, at + 1)[1])
    == ["Ann", "Independent", "20,000", "$1,000,000"]
}

test "an edit keeps the founder's place, and can bring them into a bloc" {
  tab = open_with(quartet())
  tab.click("Acme votes together")
  tab.click("Edit Dot")
  expect tab.value("Hours of work") == "40"
  tab.type("Name", "Dorothy")
  type_employer(tab, "acme")
  tab.click("Save founder")
  expect column_texts(tab, 1) == ["Cal", "Ann", "Dorothy", "Bob"]
  expect ribbon_labels(tab) == ["Acme bloc 60.0% 100%", "Ann 40.0% 0%"]
}

test "a mistake keeps the form open, and canceling saves nothing" {
  tab = open_with(quartet())
  add(tab, "")
  expect tab.is_visible("Everyone needs a name.")
  tab.type("Name", "ann")
  tab.click("Save founder")
  expect tab.is_visible("There's already a founder called ann.")
  tab.type("Name", "Eve")
  tab.type("Dollars given", "-5")
  tab.click("Save founder")
  tab.click("Cancel")
  expect ribbon_labels(tab).size == 4
  tab.click("Add a founder")
  expect tab.value("Name") == ""
}

test "the group stops at fourteen, even if another tab fills it while the form is open" {
  set_time_limit(120s)
  (first, second) = (open_tab("/"), open_tab("/"))
  add(first, "Thirteenth")
  second.click("Add a founder")
  second.type("Name", "Fifteenth")
  add(first, "Fourteenth")
  expect first.is_disabled("Add a founder")
  expect first.has_text(css("#checked"), "All 16,384 possible coalitions")
  second.click("Save founder")
  expect second.is_visible("There's room for 14 founders, and no more.")
}

test "a removal can be undone, and the last founder can't be removed" {
  tab = open_with(quartet())
  tab.click("Acme votes together")
  tab.click("Remove Bob")
  expect ribbon_labels(tab) == ["Ann 57.1% 100%", "Cal 28.6% 0%", "Dot 14.3% 0%"]
  tab.click("Undo")
  expect ribbon_labels(tab)[0] == "Acme bloc 50.0% 60.0%"
  for name in ["Ann", "Bob", "Cal"] { tab.click("Remove {name}") }
  expect tab.is_disabled("Remove Dot")
}

test "a list replaces the whole group, once it has no mistakes" {
  tab = open_with(quartet())
  tab.click("Type or paste a list")
  expect tab.value("Founders, one to a line").starts_with("Cal,Acme,30,200\nAnn,,10,400\n")
  tab.type("Founders, one to a line", "Eve,,0,49\nFay,,0,49\nGus,,0,two")
  tab.click("Use this list")
  expect tab.is_visible("Line 3: “two” isn’t a whole number.")
  tab.type("Founders, one to a line", "Eve,,0,49\nFay,,0,49\nGus,,0,2")
  tab.click("Use this list")
  expect ribbon_labels(tab) == ["Eve 49.0% 33.3%", "Fay 49.0% 33.3%", "Gus 2.0% 33.3%"]
  tab.click("Undo")
  expect column_texts(tab, 1) == ["Cal", "Ann", "Dot", "Bob"]
}

test "a bloc that has lost its people doesn't come back unasked" {
  tab = open_with(quartet())
  tab.click("Acme votes together")
  tab.click("Remove Bob")
  tab.click("Edit Dot")
  type_employer(tab, "Acme")
  tab.click("Save founder")
  expect not tab.is_checked("Acme votes together")
}

fn edit_field(tab: BrowserTab, name: Str, field: Str, text: Str) {
  tab.click("Edit {name}")
  tab.type(field, text)
  tab.click("Save founder")
}

test "undoing a change of name while that founder's form is open doesn't count them twice" {
  tab = open_with(quartet())
  edit_field(tab, "Ann", "Name", "Anne")
  tab.click("Edit Anne")
  tab.click("Undo")
  tab.click("Save founder")
  expect column_texts(tab, 1) == ["Cal", "Ann", "Dot", "Bob"]
  expect tab.is_visible("Anne was changed or removed while this was open. Cancel, and look again.")
}

test "an open list warns before it erases a founder who was added in another tab" {
  (first, second) = (open_with(quartet()), open_tab("/"))
  first.click("Type or paste a list")
  first.type("Founders, one to a line", "Fay\nGus")
  add(second, "Eve")
  first.click("Use this list")
  expect column_texts(second, 1) == ["Cal", "Ann", "Dot", "Bob", "Eve"]
  expect first.has_text(css("dialog .alert"), "The founders were changed while this was open.")

  // The typing isn't lost either.
  first.click("Use this list")
  expect column_texts(second, 1) == ["Fay", "Gus"]
}

type Form = newcomer | ann | list

// What another tab can do while a form is open, and whether it changes what each form began from.
table Meanwhile | changes_ann: Bool | changes_roster: Bool {
  rules         | false             | false
  anns_money    | true              | true
  anns_name     | true              | true
  ann_leaves    | true              | true
  bobs_money    | false             | true
  eve_joins     | false             | true
  start_over    | true              | true
}

fn Form.fill_in(self, tab: BrowserTab) {
  match self {
    :newcomer => {
      tab.click("Add a founder")
      tab.type("Name", "Fay")
    }
    :ann => {
      tab.click("Edit Ann")
      tab.type("Hours of work", "11")
    }
    :list => {
      tab.click("Type or paste a list")
      tab.type("Founders, one to a line", "{tab.value("Founders, one to a line")}Fay")
    }
  }
}

fn Meanwhile.happen(self, tab: BrowserTab) {
  match self {
    :rules => tab.type("Head count", "2")
    :anns_money => edit_field(tab, "Ann", "Dollars given", "900")
    :anns_name => edit_field(tab, "Ann", "Name", "Anne")
    :ann_leaves => tab.click("Remove Ann")
    :bobs_money => edit_field(tab, "Bob", "Dollars given", "900")
    :eve_joins => add(tab, "Eve")
    :start_over => start_over(tab)
  }
}

test "a form saves as if it were opened after another tab's change, or says why it can't" {
  set_time_limit(3m)
  (form, meanwhile) = (Form.all[each(0..3)], Meanwhile.all[each(0..7)])
  (first, second) = (open_with(quartet()), open_tab("/"))
  form.fill_in(first)
  meanwhile.happen(second)
  first.click(css("dialog .primary"))

  is_stale =
    (form == :ann and meanwhile.changes_ann) or (form == :list and meanwhile.changes_roster)
  in_turn = open_with(quartet(), browser: "in turn")
  meanwhile.happen(in_turn)
  if not is_stale {
    form.fill_in(in_turn)
    in_turn.click(css("dialog .primary"))
  }

  expect first.stored(:local, "plan") == in_turn.stored(:local, "plan")
  expect first.count(css("dialog .alert")) == Int(is_stale)
}

test "a stray click beside a form doesn't throw away what was typed" {
  tab = open_with(quartet())
  Form.all[each(0..3)].fill_in(tab)
  tab.point_at(css("dialog[open]"), -10.0, 20.0)
  tab.pointer_down()
  tab.pointer_up()
  expect tab.count(css("dialog[open]")) == 1
  tab.click(css("dialog .primary"))
  expect column_texts(tab, 1).has("Fay") or column_texts(tab, 3).has("11")
}

test "colleagues are found even if the spaces in their employer's name differ unseen" {
  tab = open_with(quartet())
  tab.click("Type or paste a list")
  tab.type("Founders, one to a line", "Ann,Red Hat\nBob,Red  Hat\nCal,Red\u{A0}Hat\nDot")
  tab.click("Use this list")
  tab.click("Edit Dot")
  type_employer(tab, "Red  Hat")
  tab.click("Save founder")
  expect tab.texts(css("#rules .bloc small")) == ["4 people"]
}

test "a name that was pasted with a tab in it keeps its amounts through the list" {
  tab = open_with(quartet())
  tab.click("Add a founder")
  tab.paste("Name", "Eve\tLee")
  tab.type("Dollars given", "900")
  tab.click("Save founder")
  tab.click("Type or paste a list")
  tab.click("Use this list")
  expect List.filled_by(4, at => column_texts(tab, at + 1)[4])
    == ["Eve Lee", "Independent", "0", "$900"]
}

test "people whose employer is given as Independent aren't colleagues" {
  tab = open_with(quartet())
  paste_list(tab, "Ann,Independent,0,30\nBob,independent,0,30\nCal,Acme,0,40")
  expect column_texts(tab, 2) == ["Independent", "Independent", "Acme"]
  expect tab.is_visible("No two founders have the same employer.")

  tab.click("Edit Cal")
  type_employer(tab, "INDEPENDENT")
  tab.click("Save founder")
  expect column_texts(tab, 2) == ["Independent", "Independent", "Independent"]
  expect tab.is_visible("No two founders have the same employer.")
  expect tab.count(css(".together")) == 0

  paste_list(tab, "Ann,n/a\nBob,N/A\nCal,Independent Press\nDot,Independent Press")
  expect tab.texts(css("#rules .bloc .employer")) == ["n/a", "Independent Press"]
}

test "an invisible character doesn't split an employer, or let a name in twice" {
  tab = open_with(quartet())
  paste_list(tab, "Ann,Acme,0,30\nBob,Acme\u{200B},0,30\nCal,,0,40")
  expect tab.texts(css("#rules .bloc .employer")) == ["Acme"]
  expect tab.texts(css("#rules .bloc small")) == ["2 people"]
  tab.click("Acme votes together")
  expect ribbon_labels(tab) == ["Acme bloc 60.0% 100%", "Cal 40.0% 0%"] and named(tab)[1] == "Cal"

  paste_list(tab, "Ann\nAnn\u{200B}")
  expect tab.is_visible("There's already a founder called Ann.")
}

test "no field for a name keeps an invisible character" {
  all = "\u{AD}\u{200B}\u{200E}\u{200F}\u{2060}\u{FEFF}"
  typed = "{all}Re{all}d {all} Hat{all}"
  (tab, plain) = (open_with(quartet()), open_with(quartet(), browser: "plain"))
  for (each_tab, name) in [(tab, typed), (plain, "Red Hat")] {
    each_tab.click("Edit Dot")
    each_tab.type("Name", name)
    type_employer(each_tab, name)
    each_tab.click("Save founder")
    save_as(each_tab, name)
  }

  expect tab.stored(:local, "plan") == plain.stored(:local, "plan")
  expect tab.texts(css(".saved .title")) == ["Red Hat"]
  tab.type("Charter’s name", all)
  expect tab.is_disabled("Save")
}

test "a list with a line of semicolons leaves the founders as they were" {
  tab = open_with(quartet())
  paste_list(tab, "Ann,Acme,10,400\nBob;Acme;20;100")
  expect tab.is_visible("Line 2: separate the entries with commas or tabs.")
  tab.click("Cancel")
  expect column_texts(tab, 1) == ["Cal", "Ann", "Dot", "Bob"]
}
