import json
import ./book { Book, Port, Vessel }
import ./checks
import ./exposure { Exposure }
import ./fixtures { book_with, feeder, march, set_limit_with_ships, singapore }
import ./plan { Plan }

table Which  | title: Str {
  vessel     | "Feeder"
  port       | "Singapore"
  with_ships | "Singapore with ships alongside"
}

type FewDays = Int where 0 <= it <= 5

// A form that's saved with a rise of 0 has the same figure.
type Step = move_date(FewDays) | raise(Which) | save_form(Which, rise: FewDays) | reload

// Builds the entry afresh, as a form does.
fn save_form(edit book: Book, which: Which, amount: Amount) {
  (ship, port) = (copy book.vessels[0], copy book.ports[1])
  if which == :vessel {
    book.put_vessel(Vessel { id: feeder, name: ship.name, limit: amount, calls: ship.calls })
    return
  }

  book.put_port(Port {
    id: singapore,
    name: port.name,
    limit: if which == :port { amount } else { port.limit },
    limit_with_ships: if which == :with_ships { amount } else { port.limit_with_ships },
    connection_days: 2,
    clearance_days: 1,
  })
}

// The table has each limit's figure for each day, and its last day is later than any raise.
test "each day's limit is the one in a plain table, through any raises, corrections and dates" (
  steps: List<Step>,
) {
  var book = Book { ..book_with([]), today: march(3) }
  set_limit_with_ships(edit book, singapore, 10 * fixtures.million)
  var figures = List.filled(Which.all.size, List<Int>.filled(7, 10 * fixtures.million))
  for step in steps {
    match step {
      :move_date(day) => book.today = march(day)
      :raise(which) => {
        edit row = figures[Int(which)]
        raised = row[6] + 1
        for day in book.today - march(0)..7 { row[day] = raised }
        exposure_of(book, which).limit.raise_in(edit book, raised)
      }
      :save_form(which, rise) => {
        edit row = figures[Int(which)]
        typed = row[6] + rise
        if rise > 0 { row.fill(typed) }
        save_form(edit book, which, typed)
      }
      :reload => book = checks.read_book(json.encode(book)) else panic("a saved book reads back")
    }

    for which in Which.all {
      (row, exposure) = (figures[Int(which)], exposure_of(book, which))
      expected = List.filled_by(7, day => if march(day) < book.today { row[day] } else { row[6] })
      expect List.filled_by(7, day => Int(exposure.on(march(day)).limit)) == expected

      // With no cargo, dates only split where the figure changes.
      expect Set.of(exposure.periods.map(it => it.limit)).size == exposure.periods.size
    }
  }
}

fn exposure_of(book: Book, which: Which) -> Exposure {
  Plan.of(book).exposures.first_where(it => it.limit.name == which.title)
    else panic("it's measured")
}
