// What's listed under "Moved by your last change".
import json
import random
import test_tabs { BrowserTab, css }
import ./helpers {
  add_shipment, after_the_peak, both_in_a_hurry, chips_and_tea, choose_from_menu, in_lane, moved,
  open_book, open_file, raises, stored_book, toggle_origins, with_silk,
}
import ./rules/book { Book, Delay, Vessel }
import ./rules/fixtures { cargo, colombo, million }
import ./rules/plan { Plan }
import ./rules/proposing

with test_tabs

// Wool has the id that Silk has in the other book.
fn with_wool() -> Book {
  after_the_peak(more: [cargo("Wool", 4 * million, from: colombo, ready: 12)])
}

fn open_as_file(tab: BrowserTab, book: Book) { open_file(tab, json.encode(book).bytes) }

const on_early = "Early (11–22 Mar), delivered 23 Mar."
const on_late = "Late (18–29 Mar), delivered 30 Mar."

// What's listed when Chips and Tea have swapped ships, and are now booked like this.
fn swapped(chips: Str, tea: Str) -> List<Text> {
  ["Chips", "Now: {chips}", "Was: {tea}", "Tea", "Now: {tea}", "Was: {chips}"]
}

test "opening another book of the same client lists no moves, nor does Undo or Redo" {
  tab = open_book(with_silk())
  open_as_file(tab, with_wool())
  expect moved(tab).is_empty() and tab.texts(css(".legend .cargo-name")).has("Wool")
  for (button, third) in [("Undo", "Silk"), ("Redo", "Wool")] {
    tab.click(button)
    expect moved(tab).is_empty() and tab.texts(css(".legend .cargo-name")).has(third)
  }
}

test "opening a file that's the same as the book clears the list of moves" {
  var book = with_silk()
  proposing.remember(edit book, Plan.of(with_silk()))
  tab = open_book(book)
  toggle_origins(tab)
  tab.click("Undo")
  expect not moved(tab).is_empty()
  open_as_file(tab, book)
  expect moved(tab).is_empty()
}

test "bookings that move are listed even if the client's name changes in the same save" {
  tab = open_book(with_silk())
  choose_from_menu(tab, "Client and currency…")
  tab.type("Client", "Test client Ltd")
  tab.click("Count cargo at its origin")
  tab.click("Save")
  expect moved(tab) == swapped(on_early, on_late)
  tab.click("Undo")
  expect moved(tab) == swapped(on_late, on_early)
  tab.click("Redo")
  expect moved(tab) == swapped(on_early, on_late)
}

table Step       | replaces_book: Bool {
  toggle_origins | false
  rename_as_well | false
  open_same_name | true
  open_new_name  | true
  open_example   | true
  new_client     | true
}

fn Step.take_in(self, tab: BrowserTab, new_name: Str, other: Book) {
  match self {
    :toggle_origins => toggle_origins(tab)
    :open_same_name => open_as_file(tab, Book { ..other, client: stored_book(tab).client })
    :open_new_name => open_as_file(tab, Book { ..other, client: new_name })
    :open_example => {
      choose_from_menu(tab, "Open the example…")
      tab.click("Open")
    }
    :rename_as_well | :new_client => {
      choose_from_menu(
        tab,
        if self == :new_client { "New client…" } else { "Client and currency…" },
      )
      tab.type("Client", new_name)
      tab.click("Count cargo at its origin")
      tab.click("Save")
    }
  }
}

// No step edits a shipment or a voyage, so within one book a name is enough to tell which is which.
fn rebooked(before: Book, after: Book) -> List<Text> {
  was = Map.of(Plan.of(before).proposals, it => (it.shipment.name, it.booking.route.legs()))
  now = Plan.of(after).proposals
  now.filter(it => was.get(it.shipment.name) != it.booking.route.legs()).map(it => it.shipment.name)
}

test "after any steps, undone or redone, the list has just what moved within one book" {
  set_time_limit(120s)
  (tab, books) = (open_book(with_silk()), [with_silk(), with_wool()])
  var dice = random.new(each(0..4)), done = List<Step>(), undone = List<Step>(), listed = 0
  for turn in 0..30 {
    before = stored_book(tab)
    choice = dice.below(4)
    step = if choice == 0 and done.pop() is some(last) {
      tab.click("Undo")
      undone.push(last)
      last
    } else if choice <= 1 and undone.pop() is some(next) {
      tab.click("Redo")
      done.push(next)
      next
    } else {
      // Edits are drawn more often, since only they can list anything.
      next = Step.all[dice.below(if choice == 3 { Step.all.size } else { 2 })]
      next.take_in(tab, "Client {turn}", books[dice.below(2)])
      undone.clear()
      done.push(next)
      next
    }

    expected: List<Text> = if step.replaces_book { [] } else { rebooked(before, stored_book(tab)) }
    expect tab.texts(css(".changes .cargo-name")) == expected
    listed += expected.size
  }

  expect listed > 0
}

test "keeping to limits makes a shipment late, and the page says what moved" {
  tab = open_book(both_in_a_hurry())
  tab.click("Keep to limits")
  expect raises(tab).is_empty() and tab.is_visible("Due 27 Mar, and 3 days late.")
  expect moved(tab) == [
    "Tea",
    "Now: Feeder to Singapore (4–8 Mar), then Late (18–29 Mar), delivered 30 Mar.",
    "Was: Feeder to Singapore (4–8 Mar), then Early (11–22 Mar), delivered 23 Mar.",
  ]
}

test "cargo that moves to a later voyage of the same ship is listed as moved" {
  var book = fixtures.book_with([fixtures.cargo("Tea", million)])
  book.remove(fixtures.early)
  again = [fixtures.call(fixtures.busan, 10, 11), fixtures.call(fixtures.singapore, 15, 15)]
  book.put_vessel(Vessel { ..book.vessels[0], calls: book.vessels[0].calls + again })
  tab = open_book(book)
  tab.click("Planning on 1 Mar 2027")
  tab.type("Planning date", "2027-03-07")
  tab.click("Pin the cargo that has sailed as proposed")
  tab.click("Replan")
  expect moved(tab) == [
    "Tea",
    "Now: Feeder to Singapore (11–15 Mar), then Late (18–29 Mar), delivered 30 Mar.",
    "Was: Feeder to Singapore (4–8 Mar), then Late (18–29 Mar), delivered 30 Mar.",
  ]
}

test "a booking doesn't move back for a plan that's no better" {
  var book = chips_and_tea()
  calls = [fixtures.call(fixtures.singapore, 17, 18), fixtures.call(fixtures.felixstowe, 29, 29)]
  book.put_vessel(fixtures.vessel("Twin", calls))
  book.put_delay(Delay { call: fixtures.on_late.load, stage: :departure, days: 1 })
  tab = open_book(book)
  tab.click("Remove the delay: Late leaves Singapore 1 day late")
  expect in_lane(tab, "Tea", ".aboard") == ["Feeder", "Twin"]
}

test "removing a shipment lists the others that move, until the page is reloaded" {
  set_time_limit(120s)
  tab = open_book(after_the_peak())
  add_shipment(tab, "Silk", "Singapore", 13)
  for it in ["Shipments", "Remove Silk", "Plan"] { tab.click(it) }
  expect moved(tab) == swapped(on_early, on_late)
  tab.reload()
  expect moved(tab).is_empty()
}
