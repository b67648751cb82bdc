// What can be done to the book as a whole.
import browser
import icons { Icon }
import json
import uploads
import widgets/dialog
import widgets/menus { Menu, MenuItem }
import widgets/toasts
import ../desk
import ../editor
import ../rules/book { Book }
import ../rules/checks
import ../rules/example { example_book }
import ../rules/sheets

pub view BookMenu() {
  <uploads.FileButton
    class="ghost"
    accept=".json"
    multiple={false}
    on.files={for file in value { open_file(file) }}
  >
    "Open a file"
  </uploads.FileButton>
  <Menu class="ghost">
    view label() { "Book" <Icon name={icons.chevron_down}/> }
    <MenuItem on.click={download(json.encode(desk.book), "book.json")}>"Save to a file"</MenuItem>
    <MenuItem on.click={download(sheets.bookings(desk.book, desk.plan), "bookings.csv")}>
      "Export bookings as CSV"
    </MenuItem>
    <MenuItem on.click={editor.open(:client)}>"Client and currency…"</MenuItem>
    <MenuItem on.click={editor.open(:new_client)}>"New client…"</MenuItem>
    <MenuItem on.click={offer(example_book(desk.calendar_day()))}>"Open the example…"</MenuItem>
  </Menu>
}

fn download(text: Str, ending: Str) { Files.download(File([text], "{desk.book.client} {ending}")) }

action open_file(file: File) {
  queue if running

  text = await Files.read_text(file)
  match checks.read_book(text else "") {
    some(book) => offer(book)
    none => toasts.show("That file isn't a book that this page saved.", kind: :error)
  }
}

action offer(other: Book) {
  skip if running

  detail = "It replaces the book for {desk.book.client}. To keep that, save it to a file first."
  if await dialog.confirm("Open {other.client}?", detail: detail, accept: "Open") {
    desk.open(other)
  }
}
