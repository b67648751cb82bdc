// What's listed under "Moved by your last change".
import json
import test_tabs { BrowserTab, css }
import ./helpers { after_the_peak, open_book }
import ./rules/book { Book }
import ./rules/fixtures { cargo_from, colombo, singapore }

with test_tabs

fn with_silk() -> Book { after_the_peak(more: [cargo_from(singapore, "Silk", 4, 13)]) }

fn moved(tab: BrowserTab) -> List<Text> { tab.texts(css(".changes .cargo-name, .changes p")) }

fn open_file(tab: BrowserTab, book: Book) {
  tab.add_file("book.json", "application/json", json.encode(book).bytes)
  tab.type(css("input[type=file]"), "book.json")
  tab.click("Open")
}

test "opening another book of the same client lists nothing, nor does Undo or Redo" {
  tab = open_book(with_silk())

  // Wool has the id that Silk has in the other book.
  open_file(tab, after_the_peak(more: [cargo_from(colombo, "Wool", 4, 12)]))
  expect moved(tab).is_empty() and tab.texts(css(".legend .cargo-name")).has("Wool")
  for (button, third) in [("Undo", "Silk"), ("Redo", "Wool")] {
    tab.click(button)
    expect moved(tab).is_empty() and tab.texts(css(".legend .cargo-name")).has(third)
  }
}

test "bookings that move are listed even if the client's name changes in the same save" {
  tab = open_book(with_silk())
  tab.click("Book")
  tab.click("Client and currency…")
  tab.type("Client", "Test client Ltd")
  tab.click("Count cargo at its origin")
  tab.click("Save")
  (early, late) = ("Early (11–22 Mar), delivered 23 Mar.", "Late (18–29 Mar), delivered 30 Mar.")
  swapped: List<Text> = [
    "Chips",
    "Now: {early}",
    "Was: {late}",
    "Tea",
    "Now: {late}",
    "Was: {early}",
  ]
  expect moved(tab) == swapped
  tab.click("Undo")
  expect moved(tab)
    == ["Chips", "Now: {late}", "Was: {early}", "Tea", "Now: {early}", "Was: {late}"]
  tab.click("Redo")
  expect moved(tab) == swapped
}
