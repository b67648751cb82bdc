import ./fixtures { book_with, cargo }

fn refusal(text: Str) -> Text {
  var book = book_with([])
  add_shipments(edit book, text) catch e { return e.reason }
  "accepted"
}

test "rows are read with tabs or commas, with or without a heading" {
  var book = book_with([])
  add_shipments(
    edit book,
    each(
      "Name\tValue\tFrom\tTo\tReady\tDue\nSilk\t£1,500,000\tbusan\tFelixstowe\t1/3/2027\t09/03/2027\n",
      "Silk, 1.5m, Busan, Felixstowe, 2027-03-01, 2027-03-09\r\n,,,,,",
    ),
  )
  expect book == book_with([cargo("Silk", 1_500_000, due: 9)])
}

test "a row that can't be read is named" {
  expect refusal("Name,Value") == "There are no shipments in that."
  expect refusal("Name,Value\nSilk,5") == "Row 2: it needs 6 cells, and has 2."
  expect refusal("Silk,5,Busan,Hull,1/3/2027,9/3/2027") == "Row 1: there's no port called “Hull”."
  expect refusal("Silk,5,Busan,Colombo,1/3/2027,3/19/2027") == "Row 1: “3/19/2027” isn't a date."
}
