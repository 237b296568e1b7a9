import test_tabs { BrowserTab, css, open_tab }
import ./helpers {
  link_from, messages, open_with, quartet, readings, ribbon_labels, save_as, saved_names,
  set_majority,
}
import ./rules/charter { Charter, Rules }

with test_tabs

// The quartet as a bloc, with a head count and a charter whose name needs escaping.
fn shared_address() -> Text {
  tab = open_with(quartet())
  tab.click("Acme votes together")
  tab.type("Head count", "2")
  save_as(tab, "50% & “more” #1")
  link_from(tab)
}

test "a link opens the same plan in another browser, and only once" {
  friend = open_tab(shared_address(), browser: "friend")
  expect ribbon_labels(friend)[0] == "Acme bloc 50.0% 60.0%"
  expect friend.texts(css(".saved .title"))[0] == "50% & “more” #1"
  friend.type("Head count", "4")
  friend.reload()
  expect readings(friend)[4] == "4 of 4 people" and not friend.is_visible("Open it")
}

test "a link asks before it replaces someone's work, and keeps their charters" {
  address = shared_address()
  friend = open_tab("/", browser: "friend")
  save_as(friend, "50% & “more” #1")
  friend.visit(address)
  friend.click("Cancel")
  expect ribbon_labels(friend).size == 12
  friend.visit(address)
  friend.click("Open it")
  expect ribbon_labels(friend).size == 3
  expect friend.texts(css(".saved .title"))[..2] == ["50% & “more” #1 (2)", "50% & “more” #1"]
  friend.visit(address)
  friend.click("Open it")
  expect friend.count(css(".saved")) == 6
}

// Someone who starts from the example, and saves a charter at each of these percentages.
fn drafter(browser: Str, drafts: [(Text, Int)]) -> BrowserTab {
  tab = open_tab("/", browser: browser)
  for (name, percent) in drafts {
    set_majority(tab, :at_least(percent))
    save_as(tab, name)
  }

  tab
}

fn send(from: BrowserTab, to: BrowserTab) {
  to.visit(link_from(from))
  if to.is_visible("Open it") { to.click("Open it") }
}

// The charters that are listed above the example's four, each with its majority.
fn drafts(tab: BrowserTab) -> List<Text> {
  (names, clauses) = (saved_names(tab), tab.texts(css(".saved .clause")))
  List
    .filled_by(names.size - 4, at => {
      (_, majority) = clauses[at].cut_text("at least ")
      "{names[at]} at {(majority else "").first_bytes(3)}"
    })
    .sorted()
}

test "a shared charter whose name is free keeps it, and the message says which was numbered" {
  ann = drafter("ann", [("Draft", 55)])
  send(drafter("bob", [("Draft", 60), ("Draft (2)", 75)]), ann)
  expect drafts(ann) == ["Draft (2) at 75%", "Draft (3) at 60%", "Draft at 55%"]
  expect ann.is_visible("Opened the shared plan. Its “Draft” is your “Draft (3)”.")
}

test "links that are passed back and forth stop adding charters" {
  (ann, bob) = (drafter("ann", [("Draft", 55)]), drafter("bob", [("Draft", 60)]))
  send(ann, bob)
  for _ in 0..4 {
    send(bob, ann)
    send(ann, bob)
    expect drafts(ann) == ["Draft (2) at 55%", "Draft (3) at 60%", "Draft at 55%"]
    expect drafts(bob) == ["Draft (2) at 55%", "Draft (3) at 60%", "Draft at 60%"]
  }
}

test "the message gives each numbered charter, even one that was there, unless nothing changes" {
  ann = drafter("ann", [("Draft", 55), ("draft (2)", 60), ("Final", 55)])
  bob = drafter("bob", [("Draft", 60), ("Final", 75)])
  send(bob, ann)
  message =
    "Opened the shared plan. Its “Final” is your “Final (2)”. Its “Draft” is your “draft (2)”."
  expect messages(ann) == [message] and drafts(ann).size == 4
  ann.click("Dismiss")
  send(bob, ann)
  expect ann.count(css(".toast")) == 0 and drafts(ann).size == 4
}

test "Undo stays on a phone's screen, however many charters are numbered and however long they are" {
  names = List.filled_by(30, at => "{"W".repeat(38)}{at}")
  plans = [1, 2].map(head_count => Plan {
    ..quartet(),
    charters: names.map(name => Charter { name, rules: Rules { ..quartet().rules, head_count } }),
  })

  tab = open_with(plans[0])
  tab.resize(390, 800)
  send(open_with(plans[1], browser: "friend"), tab)
  undo = tab.bounding_box("Undo")
  expect undo.x + undo.width <= 390.0 and 0.0 <= undo.y <= 800.0 - undo.height
  expect tab.has_text(css(".toast"), "Its “{names[29]}” is your “{names[29]} (2)”.")
  expect not tab.overflows_horizontally(css(".toast > span"))
}

test "a link asks first even if only the rules or the founders were changed" {
  address = shared_address()
  friend = open_tab("/", browser: "friend")
  if each(false, true) { friend.type("Head count", "5") } else { friend.click("Remove Kofi") }
  before = ribbon_labels(friend)
  friend.visit(address)
  friend.click("Cancel")
  expect ribbon_labels(friend) == before
}

test "a link with the same blocs in another order asks first, and then changes nothing" {
  (ann, bob) = (open_tab("/", browser: "ann"), open_tab("/", browser: "bob"))
  switches = ["Halcyon votes together", "Fernwood votes together"]
  for switch in switches { ann.click(switch) }
  for switch in switches.reversed() { bob.click(switch) }
  ann.visit(link_from(bob))
  expect ann.is_visible("Open the shared plan?")
  ann.click("Open it")
  expect switches.all(switch => ann.is_checked(switch))
  expect messages(ann).is_empty() and not ann.is_visible("Undo")
}

test "a link replaces a save that can't be read, without asking" {
  sender = open_tab("/", browser: "sender")
  sender.click("Remove Kofi")
  tab = open_tab("/")
  tab.store(:local, "plan", "oops")
  tab.reload()
  expect tab.has_text(css(".alert"), "couldn’t be read")
  tab.visit(link_from(sender))
  expect not tab.is_visible("Open the shared plan?") and ribbon_labels(tab).size == 11
  expect messages(tab) == ["Opened the shared plan."] and tab.count(css(".alert")) == 0
}

test "a damaged link changes nothing" {
  tab = open_tab(shared_address().first_bytes(90), browser: "friend")
  expect tab.is_visible("That link is damaged or cut short, so nothing was changed.")
  expect ribbon_labels(tab).size == 12
}

test "a first visit by link shows the sender's charters, and not the example's under their names" {
  tab = open_tab("/")
  tab.click("Delete Double majority")
  tab.type("Head count", "8")
  save_as(tab, "First draft")
  friend = open_tab(link_from(tab), browser: "friend")
  expect friend.texts(css(".saved .title"))
    == ["One person, one vote", "Those who do, decide", "First draft"]
  expect friend.texts(css(".saved .clause")) == tab.texts(css(".saved .clause"))
}
