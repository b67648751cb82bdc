// The book that a first visit opens. The client and the vessels are made up, and every date is a
// number of days from today.
import ./book { Book, Call, Delay, Port, Shipment, Vessel }
import ./days { EnteredDay }
import ./money { Amount }
import ./route { ClearanceDays, ConnectionDays, Id, Leg }

table Harbour | title: Str | limit: Amount | with_ships: Amount? | connection: ConnectionDays
    | clearance: ClearanceDays {
  busan      | "Busan"            | 15_000_000 | none       | 2 | 2
  shanghai   | "Shanghai"         | 15_000_000 | none       | 3 | 3
  saigon     | "Ho Chi Minh City" | 8_000_000  | none       | 3 | 3
  chattogram | "Chattogram"       | 5_000_000  | none       | 4 | 5
  singapore  | "Singapore"        | 15_000_000 | 24_000_000 | 2 | 2
  colombo    | "Colombo"          | 8_000_000  | 16_000_000 | 3 | 3
  felixstowe | "Felixstowe"       | 18_000_000 | none       | 2 | 3
  rotterdam  | "Rotterdam"        | 15_000_000 | none       | 2 | 2
}

table Cargo | title: Str        | value: Amount | from: Harbour | to: Harbour | ready: Int | due: Int {
  chips     | "Semiconductors"  | 6_200_000     | :busan        | :felixstowe | -6         | 47
  laptops   | "Laptops"         | 4_800_000     | :shanghai     | :felixstowe | -4         | 51
  trainers  | "Trainers"        | 2_400_000     | :saigon       | :felixstowe | -4         | 50
  coffee    | "Green coffee"    | 1_100_000     | :saigon       | :rotterdam  | -3         | 52
  batteries | "EV batteries"    | 5_500_000     | :busan        | :rotterdam  | 2          | 52
  displays  | "Phone displays"  | 3_900_000     | :shanghai     | :rotterdam  | 5          | 45
  inverters | "Solar inverters" | 3_200_000     | :shanghai     | :felixstowe | 4          | 50
  knitwear  | "Knitwear"        | 2_700_000     | :chattogram   | :felixstowe | 1          | 46
  tea       | "Ceylon tea"      | 850_000       | :colombo      | :felixstowe | 10         | 46
  furniture | "Oak furniture"   | 1_600_000     | :saigon       | :felixstowe | 6          | 52
}

// Each call is a port, the day of arrival and the day of departure.
type Voyage { name: Text, limit: Amount, calls: List<(Harbour, Int, Int)> }

const voyages: List<Voyage> = [
  Voyage {
    name: "Jade Meridian",
    limit: 12_000_000,
    calls: [(:busan, -6, -5), (:shanghai, -3, -2), (:singapore, 4, 5), (:colombo, 10, 11)],
  },
  Voyage {
    name: "Mekong Pearl",
    limit: 5_000_000,
    calls: [(:saigon, -3, -2), (:singapore, 2, 3), (:saigon, 7, 8), (:singapore, 12, 13)],
  },
  Voyage {
    name: "Eastern Lark",
    limit: 9_000_000,
    calls: [(:busan, 3, 4), (:shanghai, 6, 7), (:singapore, 13, 14)],
  },
  Voyage {
    name: "Bengal Star",
    limit: 4_000_000,
    calls: [(:chattogram, 2, 3), (:colombo, 8, 9), (:chattogram, 13, 14), (:colombo, 18, 19)],
  },
  Voyage {
    name: "Albion Trader",
    limit: 16_000_000,
    calls: [(:singapore, 6, 7), (:colombo, 12, 13), (:felixstowe, 33, 34), (:rotterdam, 35, 36)],
  },
  Voyage {
    name: "Northern Tern",
    limit: 15_000_000,
    calls: [
      (:shanghai, 8, 9), (:singapore, 15, 16), (:colombo, 21, 22), (:rotterdam, 41, 42),
      (:felixstowe, 43, 44),
    ],
  },
  Voyage {
    name: "Cape Solander",
    limit: 10_000_000,
    calls: [(:singapore, 22, 23), (:felixstowe, 47, 48), (:rotterdam, 49, 50)],
  },
]

// The ports are added first and in order, so their ids count up from 1.
fn Harbour.id(self) -> Id { Int(self) + 1 }

pub fn example_book(today: EnteredDay) -> Book {
  var book = Book { client: "Harrow & Finch (example)", today, counts_at_origin: true }
  for it in Harbour.all {
    book.put_port(Port {
      name: it.title,
      limit: it.limit,
      limit_with_ships: it.with_ships,
      connection_days: it.connection,
      clearance_days: it.clearance,
    })
  }

  for it in voyages {
    calls = it.calls.map(((port, arrives, departs)) => {
      Call { port: port.id(), arrives: today + arrives, departs: today + departs }
    })

    book.put_vessel(Vessel { name: it.name, limit: it.limit, calls })
  }

  for it in Cargo.all { book.put_shipment(shipment(it, book)) }
  book.put_delay(Delay { call: book.vessels[0].calls[2].id, stage: :arrival, days: 4 })
  book
}

fn shipment(cargo: Cargo, book: Book) -> Shipment {
  Shipment {
    name: cargo.title,
    value: cargo.value,
    origin: cargo.from.id(),
    destination: cargo.to.id(),
    ready: book.today + cargo.ready,
    due: book.today + cargo.due,
    pins: afloat_on(cargo, book),
  }
}

// Four shipments are already on their way to Singapore.
fn afloat_on(cargo: Cargo, book: Book) -> List<Leg> {
  (jade, pearl) = (book.vessels[0].calls, book.vessels[1].calls)
  match cargo {
    :chips => [Leg { load: jade[0].id, discharge: jade[2].id }]
    :laptops => [Leg { load: jade[1].id, discharge: jade[2].id }]
    :trainers | :coffee => [Leg { load: pearl[0].id, discharge: pearl[1].id }]
    else => []
  }
}
