import test_tabs { BrowserTab, css }
import ../helpers { chips_and_tea, open_book }
import ../rules/book { Book }
import ../rules/days { Span, forever }
import ../rules/fixtures { feeder_late_by, march, million, on_feeder, set_limit }
import ../rules/generators { Extras, disrupted_book }
import ../rules/model { Cap, Position }
import ../rules/plan { Plan }

with test_tabs

test "a plan within its limits names the tightest" {
  var book = chips_and_tea()
  set_limit(edit book, fixtures.singapore, 13 * million)
  tab = open_book(book)
  expect tab.texts(css(".verdict h2, .verdict p"))
    == ["Every limit holds", "The tightest is Singapore, with £1,000,000 to spare."]
}

test "a limit that pinned cargo breaks comes first, with its dates and its shipments" {
  var book = chips_and_tea()
  book.shipments[0].pins = [on_feeder]
  set_limit(edit book, fixtures.singapore, 6 * million)
  set_limit(edit book, fixtures.early, 500_000)
  tab = open_book(book)
  expect tab.texts(css(".verdict h3, .raise"))
    == ["Singapore", "+£6,000,000", "Early", "+£6,500,000"]
  expect tab.texts(css(".breach dt:has([aria-label=Pinned])")) == ["Chips"]
  expect tab.has_text(css(".verdict"), "By £12,500,000 in all.")
  expect tab.texts(css(".breach dt, .breach dd, .breach .badge")) == [
    "8–10 Mar", "£12,000,000", "Chips", "£7,000,000", "Tea", "£5,000,000",
    "Broken by pinned cargo alone", "11–21 Mar", "£7,000,000", "Chips", "£7,000,000",
  ]
}

test "stranded cargo breaks a limit with no end, and cargo with no route is owned up to" {
  var book = chips_and_tea()
  book.shipments[0].pins = [on_feeder]
  set_limit(edit book, fixtures.singapore, 6 * million)
  book.put_delay(feeder_late_by(9))
  tab = open_book(book)
  expect tab.texts(css(".breach dt")) == ["17 Mar onward", "Chips"]
  expect tab.is_visible("That leaves out 1 shipment with no route.")
  expect tab.has_text(css(".troubles"), "to Felixstowe, so it goes on counting at Singapore.")
  expect tab.has_text(css(".troubles"), "from Busan to Felixstowe, so it isn't counted.")
  expect tab.texts(css(".journey .badge")) == ["Stranded", "No route"]
}

type Run { span: Span, cargo: List<Position>, limit: Int }

// The runs of days on which the model has the same cargo against the same figure for this limit.
// The last run has no end.
fn runs_at(book: Book, positions: [List<Position>], cap: Cap) -> List<Run> {
  var runs = List<Run>()
  for i, all in positions {
    day = march(i)
    here = all.filter(it => model.counts(book, cap, it.place, day))
    limit = model.limit_on(book, cap, day)
    if runs.last() is some(last) and last.cargo == here and last.limit == limit { continue }
    if not runs.is_empty() { runs[runs.size - 1].span.until = day }
    runs.push(Run { span: Span { from: day, until: forever }, cargo: here, limit })
  }

  runs
}

fn pounds(amount: Int) -> Text { "£{amount.with_commas()}" }

// The card has these runs of days, and no others.
fn expect_card(tab: BrowserTab, card: Str, book: Book, cap: Cap, runs: [Run]) {
  var lines = List<Text>(), pinned_names = List<Text>()
  for run in runs {
    heading = "The limit {if run.limit < cap.amount { "was" } else { "is" }} {pounds(run.limit)}."
    if not lines.has(heading) { lines.push(heading) }
    lines += [run.span.dates(book.today), pounds(total_of(run.cargo))]
    for it in run.cargo.sorted_by(it => -it.shipment.value) {
      name = match it.place {
        _ if not cap.has_ships => it.shipment.name
        :vessel(id) => "{it.shipment.name} aboard {book.vessel_name(id)}"
        :port(_) => "{it.shipment.name} ashore"
      }

      lines += [name, pounds(it.shipment.value)]
      if it.is_pinned { pinned_names.push(name) }
    }

    if total_of(run.cargo.filter(it => it.is_pinned)) > run.limit {
      lines.push("Broken by pinned cargo alone")
    }
  }

  expect tab.texts(css("{card} :is(p, dt, dd, .badge)")) == lines
  expect tab.texts(css("{card} dt:has([aria-label=Pinned])")) == pinned_names
}

fn total_of(cargo: [Position]) -> Int { cargo.sum(it => it.shipment.value) }

test "a disrupted book shows each breach that the model finds, and no others" {
  set_time_limit(120s)
  (is_all_counted, raises) = each((false, false), (true, false), (true, true))
  extras = Extras { origins: is_all_counted, ships_alongside: is_all_counted, raises }
  book = disrupted_book(each(0..12), :due_dates, extras: extras)
  (positions, tab) = (model.daily_positions(book, Plan.of(book)), open_book(book))
  var cards = 0, earlier_cards = 0
  for cap in model.limits(book) {
    over = runs_at(book, positions, cap).filter(it => total_of(it.cargo) > it.limit)
    earlier = over.filter(it => it.span.until <= book.today)
    expect_card(tab, "[aria-label='{cap.name} on earlier days']", book, cap, earlier)
    if not earlier.is_empty() { earlier_cards += 1 }

    ahead = over[earlier.size..]
    highest = ahead.map(it => total_of(it.cargo)).max() else continue
    cards += 1
    card = "[aria-label='{cap.name} limit']"
    expect_card(tab, card, book, cap, ahead)
    expect tab.texts(css("{card} :is(.raise, button.small)"))
      == ["+{pounds(highest - cap.amount)}", "Raise {cap.name} to {pounds(highest)}"]
  }

  expect tab.count(css(".verdict article")) == cards
  expect tab.count(css(".earlier article")) == earlier_cards
  expect tab.count(css(".earlier :is(.raise, button.small)")) == 0
}

test "a breach in another year doesn't pass for one in this" {
  var book = chips_and_tea()
  book.shipments[1].pins = [on_feeder, fixtures.on_late]
  set_limit(edit book, fixtures.late, million)
  for edit call in book.vessels[2].calls {
    call.arrives += 366
    call.departs += 366
  }

  tab = open_book(book)
  expect tab.texts(css(".breach .total dt")) == ["18–28 Mar 2028"]
}
