// What the founder's form and the list both have to withstand while they're open.
import test_tabs { BrowserTab, css, open_tab }
import ../helpers { add_founder, column_texts, edit_field, open_with, quartet, start_over }

with test_tabs

type Form = newcomer | ann | list

// What another tab can do while a form is open, and whether it changes what each form began from.
table Meanwhile | changes_ann: Bool | changes_roster: Bool {
  rules         | false             | false
  anns_money    | true              | true
  anns_name     | true              | true
  ann_leaves    | true              | true
  bobs_money    | false             | true
  eve_joins     | false             | true
  start_over    | true              | true
}

fn Form.fill_in(self, tab: BrowserTab) {
  match self {
    :newcomer => {
      tab.click("Add a founder")
      tab.type("Name", "Fay")
    }
    :ann => {
      tab.click("Edit Ann")
      tab.type("Hours of work", "11")
    }
    :list => {
      tab.click("Type or paste a list")
      tab.type("Founders, one to a line", "{tab.value("Founders, one to a line")}Fay")
    }
  }
}

fn Meanwhile.happen(self, tab: BrowserTab) {
  match self {
    :rules => tab.type("Head count", "2")
    :anns_money => edit_field(tab, "Ann", "Dollars given", "900")
    :anns_name => edit_field(tab, "Ann", "Name", "Anne")
    :ann_leaves => tab.click("Remove Ann")
    :bobs_money => edit_field(tab, "Bob", "Dollars given", "900")
    :eve_joins => add_founder(tab, "Eve")
    :start_over => start_over(tab)
  }
}

test "a form saves as if it were opened after another tab's change, or says why it can't" {
  set_time_limit(3m)
  (form, meanwhile) = (Form.all[each(0..3)], Meanwhile.all[each(0..7)])
  (first, second) = (open_with(quartet()), open_tab("/"))
  form.fill_in(first)
  meanwhile.happen(second)
  first.click(css("dialog .primary"))

  is_stale =
    (form == :ann and meanwhile.changes_ann) or (form == :list and meanwhile.changes_roster)
  in_turn = open_with(quartet(), browser: "in turn")
  meanwhile.happen(in_turn)
  if not is_stale {
    form.fill_in(in_turn)
    in_turn.click(css("dialog .primary"))
  }

  expect first.stored(:local, "plan") == in_turn.stored(:local, "plan")
  expect first.count(css("dialog .alert")) == Int(is_stale)
}

test "a stray click beside a form doesn't throw away what was typed" {
  tab = open_with(quartet())
  Form.all[each(0..3)].fill_in(tab)
  tab.point_at(css("dialog[open]"), -10.0, 20.0)
  tab.pointer_down()
  tab.pointer_up()
  expect tab.count(css("dialog[open]")) == 1
  tab.click(css("dialog .primary"))
  expect column_texts(tab, 1).has("Fay") or column_texts(tab, 3).has("11")
}
