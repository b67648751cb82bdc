// What happens to a change when another tab has changed the book first, or it can't be saved.
import test_tabs { css, open_tab, role }
import ./helpers {
  both_in_a_hurry, chips_and_tea, edit_entry, enter_new_client, open_book, raises, store_book,
  stored_book,
}
import ./rules/book { Port, new_id }
import ./rules/fixtures { feeder_late_by, march, on_feeder }

with test_tabs

test "renaming a vessel doesn't put back a limit that another tab has lowered" {
  set_time_limit(120s)
  first = open_book(chips_and_tea())
  first.click("Sailings")
  first.click("Edit Feeder")
  second = open_tab("/")
  edit_entry(second, "Sailings", "Feeder", "Most value aboard", "3m")
  first.type("Name", "Feeder II")
  first.click("Save")
  expect raises(second) == ["Feeder", "+£9,000,000"]
  expect first.has_text(role(:dialog), "Another tab has changed this since you opened it.")
}

table Form | screen: Str | opened_by: Str {
  port     | "Ports"     | "Edit Hull"
  vessel   | "Sailings"  | "Edit Late"
  shipment | "Shipments" | "Edit Tea"
  delay    | "Plan"      | "Edit the delay: Feeder reaches Singapore 1 day late"
  date     | "Plan"      | "Planning on 1 Mar 2027"
  client   | "Plan"      | "Client and currency…"
}

// What the other tab does, and the form that would undo it.
table Meanwhile    | undone_by: Form? {
  edits_port       | :port
  limits_ships     | :port
  removes_port     | :port
  edits_vessel     | :vessel
  removes_vessel   | :vessel
  edits_shipment   | :shipment
  removes_shipment | :shipment
  pins_shipment    | none
  edits_delay      | :delay
  removes_delay    | :delay
  moves_date       | :date
  changes_currency | :client
  counts_origins   | :client
}

fn Meanwhile.applied_to(self, take book: Book) -> Book {
  match self {
    :edits_port => book.ports[4].limit = 5
    :limits_ships => book.ports[4].limit_with_ships = 5
    :removes_port => book.remove(book.ports[4].id)
    :edits_vessel => book.vessels[2].calls[1].departs = march(31)
    :removes_vessel => book.remove(fixtures.late)
    :edits_shipment => book.shipments[1].value = 5
    :removes_shipment => book.remove(book.shipments[1].id)
    :pins_shipment => book.shipments[1].pins = [on_feeder]
    :edits_delay => book.delays[0].days = 2
    :removes_delay => book.delays.clear()
    :moves_date => book.today = march(4)
    :changes_currency => book.currency = :usd
    :counts_origins => book.counts_at_origin = true
  }

  book
}

test "saving a form never undoes another tab's change, and is only refused if it would" {
  set_time_limit(120s)
  var book = chips_and_tea()
  book.put_port(Port { ..book.ports[0], id: new_id, name: "Hull" })
  book.put_delay(feeder_late_by(1))
  (tab, form) = (open_book(book), Form.all[each(0..Form.all.size)])
  tab.click(form.screen)
  for meanwhile in Meanwhile.all {
    store_book(tab, book)
    if form == :client { tab.click("Book") }
    tab.click(form.opened_by)
    changed = meanwhile.applied_to(book)
    store_book(tab, changed)
    tab.click(css("dialog .primary"))
    expect stored_book(tab) == changed
    is_refused = tab.count(css("dialog .alert")) == 1
    expect is_refused == (meanwhile.undone_by == form)
    if is_refused { tab.click("Cancel") }
  }
}

// A browser doesn't tell a tab that it has frozen of what other tabs save.
test "no kind of change overwrites a save that this tab wasn't told of" {
  tab = open_book(chips_and_tea())
  tab.click("Keep to limits")
  tab.click("Keep to due dates")
  tab.click("Undo")
  button = each("Keep to due dates", "Undo", "Redo", "Replan")
  if button == "Replan" { tab.click("Add a delay") }
  newer = Book { ..chips_and_tea(), client: "Acme" }
  store_book(tab, newer, is_heard: false)
  tab.click(button)
  expect stored_book(tab) == newer
  expect tab.texts(css("h1")) == ["Acme"]
}

test "changes that the browser has no room to save still build on each other" {
  tab = open_book(chips_and_tea())
  tab.set_storage_full(true)
  tab.click("Keep to limits")
  tab.click("Add a delay")
  tab.click("Replan")
  expect tab.count(css(".delays li")) == 1
  tab.click("Undo")
  expect tab.count(css(".delays li")) == 0
  expect tab.texts(css("[aria-pressed=true]")) == ["Keep to limits"]
}

test "a form isn't saved into a book that another tab has opened since" {
  first = open_book(chips_and_tea())
  first.click("Add a delay")
  second = open_tab("/")
  enter_new_client(second, "Acme")
  second.click("Save")
  first.click("Replan")
  expect first.has_text(role(:dialog), "Another tab has changed the client.")
}

test "two tabs build on each other's changes, and neither undoes the other's" {
  first = open_book(both_in_a_hurry())
  second = open_tab("/")
  first.click("Raise Early to £12,000,000")
  second.click("Raise Felixstowe to £12,000,000")
  expect first.is_visible("Every limit holds") and first.is_disabled("Undo")
}
