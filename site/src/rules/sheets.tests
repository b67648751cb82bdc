import ./fixtures { book_with, cargo, on_feeder, to_colombo }

fn refusal(text: Str) -> Text {
  var book = book_with([])
  add_shipments(edit book, text) catch e { return e.reason }
  "accepted"
}

test "rows are read with tabs or commas, with or without a heading" {
  var book = book_with([])
  add_shipments(
    edit book,
    each(
      "Name\tValue\tFrom\tTo\tReady\tDue\nSilk\t£1,500,000\tbusan\tFelixstowe\t1/3/2027\t09/03/2027\n",
      "Silk, 1.5m, Busan, Felixstowe, 2027-03-01, 2027-03-09\r\n,,,,,",
    ),
  )
  expect book == book_with([cargo("Silk", 1_500_000, due: 9)])
}

test "a row that can't be read is named" {
  expect refusal("Name,Value") == "There are no shipments in that."
  expect refusal("Name,Value\nSilk,5") == "Row 2: it needs 6 cells, and has 2."
  expect refusal("Silk,5,Busan,Hull,1/3/2027,9/3/2027") == "Row 1: there's no port called “Hull”."
  expect refusal("Silk,5,Busan,Colombo,1/3/2027,3/19/2027") == "Row 1: “3/19/2027” isn't a date."
}

test "the export marks every pinned sailing, and gives a shipment's value once" {
  var book = book_with([cargo("Tea", 500, pins: [on_feeder, to_colombo])])
  book.put_vessel(fixtures.vessel("Relay", [
    fixtures.call(fixtures.colombo, 15, 15),
    fixtures.call(fixtures.felixstowe, 22, 22),
  ]))
  expect bookings(book, Plan.of(book)).lines()[1..] == [
    "Tea,500,On time,Feeder,Busan,2027-03-02,Singapore,2027-03-06,Yes",
    "Tea,,On time,Early,Singapore,2027-03-09,Colombo,2027-03-13,Yes",
    "Tea,,On time,Relay,Colombo,2027-03-15,Felixstowe,2027-03-22,No",
  ]
}

test "a value with a point for its thousands isn't taken for a thousandth of itself" {
  expect refusal("Silk\t250.000\tBusan\tColombo\t1/3/2027\t9/3/2027")
    == "Row 1: “250.000” isn't a whole amount in £."
}

test "a first row whose figures are still to come isn't skipped as a heading" {
  expect refusal("Wool,TBC,Busan,Colombo,TBC,TBC\nSilk,5,Busan,Colombo,1/3/2027,9/3/2027")
    == "Row 1: “TBC” isn't a whole amount in £."
}

test "a row that names one of the book's ports is added or refused, wherever it is" {
  (value, origin, date) = (each("5", "TBC", ""), each("Busan", "Hull"), each("1/3/2027", "", "-"))
  (row, silk) =
    ("Wool,{value},{origin},colombo,{date},{date}", "Silk,5,Busan,Colombo,1/3/2027,9/3/2027")
  var book = book_with([])
  add_shipments(edit book, each("{row}\n{silk}", "{silk}\n{row}")) catch _ { return }
  expect book.shipments.size == 2
}
