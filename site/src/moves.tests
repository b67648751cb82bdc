// What's listed under "Moved by your last change".
import json
import random
import test_tabs { BrowserTab, css }
import ./helpers { after_the_peak, open_book }
import ./rules/book { Book }
import ./rules/checks
import ./rules/fixtures { cargo_from, colombo, singapore }
import ./rules/plan { Plan }

with test_tabs

fn with_silk() -> Book { after_the_peak(more: [cargo_from(singapore, "Silk", 4, 13)]) }

// Wool has the id that Silk has in the other book.
fn with_wool() -> Book { after_the_peak(more: [cargo_from(colombo, "Wool", 4, 12)]) }

fn moved(tab: BrowserTab) -> List<Text> { tab.texts(css(".changes .cargo-name, .changes p")) }

fn open_file(tab: BrowserTab, book: Book) {
  tab.add_file("book.json", "application/json", json.encode(book).bytes)
  tab.type(css("input[type=file]"), "book.json")
  tab.click("Open")
}

test "opening another book of the same client lists nothing, nor does Undo or Redo" {
  tab = open_book(with_silk())
  open_file(tab, with_wool())
  expect moved(tab).is_empty() and tab.texts(css(".legend .cargo-name")).has("Wool")
  for (button, third) in [("Undo", "Silk"), ("Redo", "Wool")] {
    tab.click(button)
    expect moved(tab).is_empty() and tab.texts(css(".legend .cargo-name")).has(third)
  }
}

test "opening a file that's the same as the book clears the list too" {
  var book = with_silk()
  Plan.of(with_silk()).remember(edit book)
  tab = open_book(book)
  helpers.toggle_origins(tab)
  tab.click("Undo")
  expect not moved(tab).is_empty()
  open_file(tab, book)
  expect moved(tab).is_empty()
}

test "bookings that move are listed even if the client's name changes in the same save" {
  tab = open_book(with_silk())
  tab.click("Book")
  tab.click("Client and currency…")
  tab.type("Client", "Test client Ltd")
  tab.click("Count cargo at its origin")
  tab.click("Save")
  (early, late) = ("Early (11–22 Mar), delivered 23 Mar.", "Late (18–29 Mar), delivered 30 Mar.")
  swapped: List<Text> = [
    "Chips",
    "Now: {early}",
    "Was: {late}",
    "Tea",
    "Now: {late}",
    "Was: {early}",
  ]
  expect moved(tab) == swapped
  tab.click("Undo")
  expect moved(tab)
    == ["Chips", "Now: {late}", "Was: {early}", "Tea", "Now: {early}", "Was: {late}"]
  tab.click("Redo")
  expect moved(tab) == swapped
}

table Step       | replaces_book: Bool {
  toggle_origins | false
  rename_as_well | false
  open_same_name | true
  open_new_name  | true
  open_example   | true
  new_client     | true
}

fn Step.take_in(self, tab: BrowserTab, new_name: Str, other: Book) {
  match self {
    :toggle_origins => helpers.toggle_origins(tab)
    :open_same_name => open_file(tab, Book { ..other, client: stored(tab).client })
    :open_new_name => open_file(tab, Book { ..other, client: new_name })
    :open_example => for it in ["Book", "Open the example…", "Open"] { tab.click(it) }
    :rename_as_well | :new_client => {
      tab.click("Book")
      tab.click(if self == :new_client { "New client…" } else { "Client and currency…" })
      tab.type("Client", new_name)
      tab.click("Count cargo at its origin")
      tab.click("Save")
    }
  }
}

fn stored(tab: BrowserTab) -> Book {
  checks.read_book(tab.stored(:local, "book") else "") else panic("the page saves a good book")
}

// No step edits a shipment or a voyage, so within one book a name is enough to tell which is which.
fn rebooked(before: Book, after: Book) -> List<Text> {
  was = Map.of(Plan.of(before).proposals, it => (it.shipment.name, it.booking.route.legs()))
  now = Plan.of(after).proposals
  now.filter(it => was.get(it.shipment.name) != it.booking.route.legs()).map(it => it.shipment.name)
}

test "after any steps, undone or redone, the list has what moved within one book, and no more" {
  set_time_limit(120s)
  (tab, books) = (open_book(with_silk()), [with_silk(), with_wool()])
  var dice = random.new(each(0..4)), done = List<Step>(), undone = List<Step>(), listed = 0
  for turn in 0..30 {
    before = stored(tab)
    choice = dice.below(4)
    step = if choice == 0 and done.pop() is some(last) {
      tab.click("Undo")
      undone.push(last)
      last
    } else if choice <= 1 and undone.pop() is some(next) {
      tab.click("Redo")
      done.push(next)
      next
    } else {
      // Edits are drawn more often, since only they can list anything.
      next = Step.all[dice.below(if choice == 3 { Step.all.size } else { 2 })]
      next.take_in(tab, "Client {turn}", books[dice.below(2)])
      undone.clear()
      done.push(next)
      next
    }

    expected: List<Text> = if step.replaces_book { [] } else { rebooked(before, stored(tab)) }
    expect tab.texts(css(".changes .cargo-name")) == expected
    listed += expected.size
  }

  expect listed > 0
}
