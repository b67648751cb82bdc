// Shipments in from a spreadsheet, and bookings out to one.
import csv
import time { Date }
import ./book { Book, Port, Shipment }
import ./checks { Refusal, is_same_name, needed }
import ./days { EnteredDay }
import ./plan { Plan }
import ./route { Id }

// Adds a shipment for each row of name, value, origin, destination, ready and due. Only a
// heading may take more than one line.
pub fn add_shipments(edit book: Book, text: Str) {
  separator: csv.Separator = if text.has('\t') { '\t' } else { ',' }
  var reader = csv.reader(text, separator), number = 0
  count_before = book.shipments.size
  while next_row(edit reader) {
    number += 1
    row = reader.row
    if number == 1 and row.all(cell => could_be_heading(book, cell, separator)) { continue }
    if row.any(cell => cell.has('\n') or cell.has('\r')) {
      fail Refusal {
        reason: "Line {reader.line} has a quotation mark that joins it to the next. Keep each shipment to one line.",
      }
    }

    // A row of ditto marks is read as quoted tabs, and isn't an empty row.
    if row.all(cell => cell.is_blank() and not cell.has(separator)) { continue }
    shipment = read_shipment(book, row.map(cell => cell.trim())) catch refusal {
      fail Refusal { reason: "Row {number}: {refusal.reason}" }
    }

    book.put_shipment(shipment)
  }

  if book.shipments.size == count_before {
    fail Refusal { reason: "There are no shipments in that." }
  }
}

// This names the line where the row starts, since a stray mark may only be noticed further on.
fn next_row(edit reader: csv.Reader) -> Bool {
  reader.next() catch _ {
    fail Refusal { reason: "Line {reader.line} has a quotation mark or a line break out of place." }
  }
}

// A heading's quotation marks may have taken in a shipment's row, so this looks inside the cell.
fn could_be_heading(book: Book, cell: Str, separator: csv.Separator) -> Bool {
  parts = cell.split(separator).list()
  not cell.bytes.any(it => it.is_digit())
    and not book.ports.any(port => parts.any(it => is_same_name(port.name, it.trim())))
}

fn read_shipment(book: Book, cells: [Str]) -> Shipment {
  [name, value, origin, destination, ready, due] = cells
    else fail Refusal { reason: "it needs 6 cells, and has {cells.size}." }
  Shipment {
    name,
    value: needed(
      book.currency.read_amount(value),
      "“{value}” isn't a whole amount in {book.currency.sign}.",
    ),
    origin: port_called(book, origin),
    destination: port_called(book, destination),
    ready: needed(read_day(ready), "“{ready}” isn't a date."),
    due: needed(read_day(due), "“{due}” isn't a date."),
  }
}

fn port_called(book: Book, name: Str) -> Id {
  found: read Port? = book.ports.first_where(it => is_same_name(it.name, name))
  needed(found?.id, "there's no port called “{name}”.")
}

// Reads 2027-03-04, or 4/3/2027 with the day first.
fn read_day(text: Str) -> EnteredDay? {
  date = match text.split('/').list() {
    [day, month, year] => Date.of(try year.to_int(), try month.to_int(), try day.to_int())
    else => Date.parse(text)
  }

  days.from_date(try date)
}

// There's a row for each sailing. A shipment's value is only on its first row, so that the column
// adds up to the client's total.
pub fn bookings(book: Book, plan: Plan) -> Text {
  var sheet = csv.Writer.for_people(',')
  value_heading = "Value ({book.currency.name.upper_ascii()})"
  sheet.write_row([
    "Shipment",
    value_heading,
    "Outlook",
    "Vessel",
    "From",
    "Departs",
    "To",
    "Arrives",
    "Pinned",
  ])
  for it in plan.proposals {
    (name, value, outlook) = (it.shipment.name, "{it.shipment.value}", it.outlook().label())
    if it.outlook() == :unbooked {
      sheet.write_row([name, value, outlook, "", "", "", "", "", ""])
    }

    for i, sailing in it.booking.route.sailings {
      sheet.write_row([
        name,
        if i == 0 { value } else { "" },
        outlook,
        book.vessel_name(sailing.vessel),
        book.port_name(sailing.from),
        "{days.to_date(sailing.departs)}",
        book.port_name(sailing.to),
        "{days.to_date(sailing.arrives)}",
        if i < it.booking.pinned { "Yes" } else { "No" },
      ])
    }
  }

  // Excel needs this mark to read the file as UTF-8.
  "\u{feff}{sheet.take_text()}"
}
