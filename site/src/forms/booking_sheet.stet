// One shipment's booking, sailing by sailing, where it's pinned and unpinned.
import icons { Icon }
import widgets/dialog
import ../desk
import ../editor
import ../rules/proposal { Proposal }
import ../rules/route { Id, Leg, Sailing }
import ../rules/routing
import ../rules/timetable
import ../rules/wording

pub view BookingSheet(id: Id) {
  <dialog.Sheet side={:right} class="booking" aria-label="Booking" on.close={editor.close()}>
    <header>
      <h2>{desk.shipment_name(id)}</h2>
      <button class="ghost icon" aria-label="Close" on.click={editor.close()}>
        <Icon name={icons.x}/>
      </button>
    </header>
    if desk.plan.proposal(id) is some(proposal) {
      <Particulars proposal={proposal}/>
      <Itinerary proposal={proposal}/>
      <OtherSailings proposal={proposal}/>
    } else {
      <p>"This shipment has been removed."</p>
    }
  </dialog.Sheet>
}

view Particulars(proposal: Proposal) {
  shipment = proposal.shipment
  troubles = wording.troubles(desk.book, proposal)

  <p class="muted">
    "{desk.exact(shipment.value)} from {desk.book.port_name(shipment.origin)} "
    "to {desk.book.port_name(shipment.destination)}. "
    "Ready {desk.date(shipment.ready)}, due {desk.date(shipment.due)}."
  </p>
  if not troubles.is_empty() { <p class="alert warning">{troubles}</p> }
  if proposal.missed is not none {
    <button on.click={pin_first(proposal, proposal.booking.pinned)}>
      "Unpin the missed sailing"
    </button>
  }
}

view Itinerary(proposal: Proposal) {
  booking = proposal.booking

  <ol>
    if wording.wait_at_origin(desk.book, booking) is some(wait) { <li class="wait">{wait}</li> }
    for i, sailing in booking.route.sailings key i {
      is_pinned = i < booking.pinned
      verb = if is_pinned { "Unpin" } else { "Pin" }
      <li class="sailing" class.pinned={is_pinned}>
        <Passage sailing={sailing}/>
        <button
          class="small"
          aria-label="{verb} {label(sailing)}"
          on.click={pin_first(proposal, if is_pinned { i } else { i + 1 })}
        >
          <Icon name={if is_pinned { icons.pin_off } else { icons.pin }}/>
          {verb}
        </button>
      </li>
      <li class="wait">{wording.wait_after(desk.book, booking, i)}</li>
    }
  </ol>
  <p class="muted">
    "A replan keeps pinned sailings and rebooks the rest. Pinning one also pins those before it."
  </p>
}

view OtherSailings(proposal: Proposal) {
  live legs = proposal.booking.route.legs()
  live pinnable =
    routing.pinnable(proposal.shipment, timetable.sailings(desk.book), desk.book.today)
  live others = @pinnable.filter(it => not @legs.has(it.leg))

  first = @others.first() else return

  <h3>"Or pin it to another sailing from {desk.book.port_name(first.from)}"</h3>
  <ul>
    for sailing in @others key "{sailing.leg.load}-{sailing.leg.discharge}" {
      <li class="sailing">
        <Passage sailing={sailing}/>
        <button
          class="small"
          aria-label="Pin {label(sailing)}"
          on.click={pin(proposal, @legs[..proposal.booking.pinned] + [sailing.leg])}
        >
          <Icon name={icons.pin}/>
          "Pin"
        </button>
      </li>
    }
  </ul>
}

view Passage(sailing: Sailing) {
  <div>
    <strong>{desk.book.vessel_name(sailing.vessel)}</strong>
    if sailing.departs < desk.book.today { <span class="badge">"Sailed"</span> }
    <small>{ends(sailing)}</small>
  </div>
}

fn ends(sailing: Sailing) -> Text {
  start = "{desk.book.port_name(sailing.from)} {desk.date(sailing.departs)}"
  "{start} → {desk.book.port_name(sailing.to)} {desk.date(sailing.arrives)}"
}

fn label(sailing: Sailing) -> Text { "{desk.book.vessel_name(sailing.vessel)}, {ends(sailing)}" }

fn pin_first(proposal: Proposal, count: Size) {
  pin(proposal, proposal.booking.route.legs()[..count])
}

fn pin(proposal: Proposal, legs: [Leg]) {
  desk.change(book => book.set_pins(proposal.shipment.id, legs))
}
