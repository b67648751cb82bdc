import ./fixtures { book_with, cargo, on_feeder, to_colombo }

fn refusal(text: Str) -> Text {
  var book = book_with([])
  add_shipments(edit book, text) catch e { return e.reason }
  "accepted"
}

test "rows are read with tabs or commas, with or without a heading" {
  var book = book_with([])
  add_shipments(
    edit book,
    each(
      "Name\tValue\tFrom\tTo\tReady\tDue\nSilk\t£1,500,000\tbusan\tFelixstowe\t1/3/2027\t09/03/2027\n",
      "Silk, 1.5m, Busan, Felixstowe, 2027-03-01, 2027-03-09\r\n,,,,,",
    ),
  )
  expect book == book_with([cargo("Silk", 1_500_000, due: 9)])
}

test "a row that can't be read is named" {
  expect refusal("Name,Value") == "There are no shipments in that."
  expect refusal("Name,Value\nSilk,5") == "Row 2: it needs 6 cells, and has 2."
  expect refusal("Silk,5,Busan,Hull,1/3/2027,9/3/2027") == "Row 1: there's no port called “Hull”."
  expect refusal("Silk,5,Busan,Colombo,1/3/2027,3/19/2027") == "Row 1: “3/19/2027” isn't a date."
}

test "a stray quotation mark is reported at its own line, wherever it's closed" {
  row = "5,Busan,Colombo,1/3/2027,9/3/2027"
  above = "Name,\"Insured\nvalue\"\n\nSilk,{row}"
  rest = each("", "\",{row}", "\",{row}\n\",{row}", "\"Tea, green\",{row}", "Pipes 12\",{row}")
  expect refusal("{above}\n\",{row}\n{rest}").starts_with("Line 5 has a quotation mark")
}

test "a blank line counts as a line but not as a row, and lone ditto marks aren't an empty row" {
  above = "Silk,5,Busan,Colombo,1/3/2027,9/3/2027\n\n,,,,,"
  expect refusal("{above}\nWool,5") == "Row 3: it needs 6 cells, and has 2."
  expect refusal("{above}\n\"\n\"")
    == "Line 4 has a quotation mark that joins it to the next. Keep each shipment to one line."
}

test "the export marks every pinned sailing, and gives a shipment's value once" {
  var book = book_with([cargo("Tea", 500, pins: [on_feeder, to_colombo])])
  book.put_vessel(fixtures.vessel("Relay", [
    fixtures.call(fixtures.colombo, 17, 17),
    fixtures.call(fixtures.felixstowe, 24, 24),
  ]))
  expect bookings(book, Plan.of(book)).lines()[1..] == [
    "Tea,500,On time,Feeder,Busan,2027-03-04,Singapore,2027-03-08,Yes",
    "Tea,,On time,Early,Singapore,2027-03-11,Colombo,2027-03-15,Yes",
    "Tea,,On time,Relay,Colombo,2027-03-17,Felixstowe,2027-03-24,No",
  ]
}

test "a value with a point for its thousands isn't taken for a thousandth of itself" {
  expect refusal("Silk\t250.000\tBusan\tColombo\t1/3/2027\t9/3/2027")
    == "Row 1: “250.000” isn't a whole amount in £."
}

test "a first row whose figures are still to come isn't skipped as a heading" {
  expect refusal("Wool,TBC,Busan,Colombo,TBC,TBC\nSilk,5,Busan,Colombo,1/3/2027,9/3/2027")
    == "Row 1: “TBC” isn't a whole amount in £."
}

test "a row that names one of the book's ports is added or refused, wherever it is" {
  (value, origin, date) = (each("5", "TBC", ""), each("Busan", "Hull"), each("1/3/2027", "", "-"))
  (row, silk) =
    ("Wool,{value},{origin},colombo,{date},{date}", "Silk,5,Busan,Colombo,1/3/2027,9/3/2027")
  var book = book_with([])
  add_shipments(edit book, each("{row}\n{silk}", "{silk}\n{row}")) catch _ { return }
  expect book.shipments.size == 2
}

// The line, with a quotation mark before, after or in place of any one of its cells.
fn misquoted(line: Str) -> List<Text> {
  cells = line.split(',').list().map(it => Text(it))
  var lines = List<Text>()
  for i, cell in cells {
    for marked in ["\"{cell}", "{cell}\"", "\""] {
      lines.push((cells[..i] + [marked] + cells[i + 1..]).join(","))
    }
  }

  lines
}

test "wherever two quotation marks fall, each row is added at its value or the paste is refused" {
  set_time_limit(120s)
  (heading, journey) = ("Name,Value,From,To,Ready,Due", "Busan,Colombo,1/3/2027,9/3/2027")
  (silk, tea, gold) = ("Silk,1,{journey}", "Tea,2,{journey}", "Gold,3,{journey}")
  (unfinished, dittos) = ("Wool,TBC,Busan,Colombo,TBC,TBC", List.filled(6, "\"").join(","))

  // A row that gives no value has none here, so its sheet can only be refused.
  sheets: List<(List<Text>, List<Int?>)> = [
    ([silk, tea, gold], [1, 2, 3]),
    ([heading, silk, tea], [1, 2]),
    ([heading, unfinished, tea], [none, 2]),
    ([silk, dittos, gold], [1, none, 3]),
  ]
  (lines, values) = sheets[each(0..sheets.size)]
  (first, second, separator) = (each(0..3), each(0..3), each(",", "\t"))
  for one in misquoted(lines[first]) + [lines[first]] {
    var sheet = copy lines
    sheet[first] = one
    for other in misquoted(sheet[second]) + [sheet[second]] {
      sheet[second] = other
      var book = book_with([])
      add_shipments(edit book, sheet.join("\n").replace(",", separator)) catch _ { continue }
      expect book.shipments.map(it => some(Int(it.value))) == values
    }
  }
}
