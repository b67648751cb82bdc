// Shipments in from a spreadsheet, and bookings out to one.
import csv
import time { Date }
import ./book { Book, Port, Shipment }
import ./checks { Refusal, is_same_name, needed }
import ./days { EnteredDay }
import ./plan { Plan }
import ./route { Id }

const joins_lines = "a quotation mark that joins it to the next. Keep each shipment to one line."

type RowKind = heading | joined_lines | empty | shipment

// Adds a shipment for each row of name, value, origin, destination, ready and due.
//
// A refusal names a "Row" if a cell is at fault. That count has a wrapped heading as one row, and
// takes in a row of empty cells but not a blank line. A quotation mark that's out of place leaves
// it unclear where the rows are, so that refusal names a "Line" of the text, counting every one.
pub fn add_shipments(edit book: Book, text: Str) {
  separator: csv.Separator = if text.has('\t') { '\t' } else { ',' }
  var reader = csv.reader(text, separator), row = 0
  count_before = book.shipments.size
  while next_row(edit reader) {
    row += 1
    match kind_of(book, reader.row, separator, is_first: row == 1) {
      :heading | :empty => {}
      :joined_lines => fail at_line(reader, joins_lines)
      :shipment => add_row(edit book, reader.row, row)
    }
  }

  if book.shipments.size == count_before {
    fail Refusal { reason: "There are no shipments in that." }
  }
}

fn next_row(edit reader: csv.Reader) -> Bool {
  reader.next() catch _ {
    fail at_line(reader, "a quotation mark or a line break out of place.")
  }
}

// This names the line where the row starts, since a stray mark may only be noticed further on.
fn at_line(reader: csv.Reader, fault: Str) -> Refusal {
  Refusal { reason: "Line {reader.line} has {fault}" }
}

// A heading is looked for first, since it's the only row that may wrap. Joined lines come before an
// empty row, since two lone ditto marks are read as one cell that has only a line break.
fn kind_of(book: Book, cells: [Text], separator: csv.Separator, is_first: Bool) -> RowKind {
  if is_first and cells.all(it => could_be_heading(book, it, separator)) { return :heading }
  if cells.any(it => it.has('\n') or it.has('\r')) { return :joined_lines }
  if cells.all(it => is_empty(it, separator)) { :empty } else { :shipment }
}

// A heading's quotation marks may have taken in a shipment's row, so this looks inside the cell.
fn could_be_heading(book: Book, cell: Str, separator: csv.Separator) -> Bool {
  parts = cell.split(separator).list()
  not cell.bytes.any(it => it.is_digit())
    and not book.ports.any(port => parts.any(it => is_same_name(port.name, it.trim())))
}

// Two ditto marks with a tab between them are read as a quoted tab, which only looks blank.
fn is_empty(cell: Str, separator: csv.Separator) -> Bool {
  cell.is_blank() and not cell.has(separator)
}

fn add_row(edit book: Book, cells: [Text], row: Int) {
  shipment = read_shipment(book, cells.map(it => it.trim())) catch refusal {
    fail Refusal { reason: "Row {row}: {refusal.reason}" }
  }

  book.put_shipment(shipment)
}

fn read_shipment(book: Book, cells: [Str]) -> Shipment {
  [name, value, origin, destination, ready, due] = cells
    else fail Refusal { reason: "it needs 6 cells, and has {cells.size}." }
  Shipment {
    name,
    value: needed(
      book.currency.read_amount(value),
      "“{value}” isn't a whole amount in {book.currency.sign}.",
    ),
    origin: port_called(book, origin),
    destination: port_called(book, destination),
    ready: needed(read_day(ready), "“{ready}” isn't a date."),
    due: needed(read_day(due), "“{due}” isn't a date."),
  }
}

fn port_called(book: Book, name: Str) -> Id {
  found: read Port? = book.ports.first_where(it => is_same_name(it.name, name))
  needed(found?.id, "there's no port called “{name}”.")
}

// Reads 2027-03-04, or 4/3/2027 with the day first.
fn read_day(text: Str) -> EnteredDay? {
  date = match text.split('/').list() {
    [day, month, year] => Date.of(try year.to_int(), try month.to_int(), try day.to_int())
    else => Date.parse(text)
  }

  days.from_date(try date)
}

// There's a row for each sailing. A shipment's value is only on its first row, so that the column
// adds up to the client's total.
pub fn bookings(book: Book, plan: Plan) -> Text {
  var sheet = csv.Writer.for_people(',')
  value_heading = "Value ({book.currency.name.upper_ascii()})"
  sheet.write_row([
    "Shipment",
    value_heading,
    "Outlook",
    "Vessel",
    "From",
    "Departs",
    "To",
    "Arrives",
    "Pinned",
  ])
  for it in plan.proposals {
    (name, value, outlook) = (it.shipment.name, "{it.shipment.value}", it.outlook().label())
    if it.outlook() == :unbooked {
      sheet.write_row([name, value, outlook, "", "", "", "", "", ""])
    }

    for i, sailing in it.booking.route.sailings {
      sheet.write_row([
        name,
        if i == 0 { value } else { "" },
        outlook,
        book.vessel_name(sailing.vessel),
        book.port_name(sailing.from),
        "{days.to_date(sailing.departs)}",
        book.port_name(sailing.to),
        "{days.to_date(sailing.arrives)}",
        if i < it.booking.pinned { "Yes" } else { "No" },
      ])
    }
  }

  // Excel needs this mark to read the file as UTF-8.
  "\u{feff}{sheet.take_text()}"
}
