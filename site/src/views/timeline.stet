// The value in each place, day by day, with a cursor that reads off one day.
import icons { Icon }
import ../desk
import ../rules/chart { Axis }
import ../rules/days { Day, Span }
import ../rules/exposure { Exposure }
import ../rules/proposal { Proposal }
import ../rules/wording
import ./cargo { CargoName, OutlookBadge }

// The cursor follows the planning date until it's moved.
var chosen_day: Int? = none

live axis = Axis.of(desk.plan, desk.book.today)
live day = @axis.nearest(@chosen_day else desk.book.today)

pub view Timeline() {
  live used = desk.plan.exposures.filter(it => it.peak > 0)
  live ports = @used.filter(it => it.limit.scope is :port(_))
  live vessels = @used.filter(it => it.limit.scope is :vessel(_))
  live with_ships = @used.filter(it => it.limit.scope is :with_ships(_, _))

  <section class="timeline" aria-label="Value day by day">
    <Ruler afloat={total(@vessels, @day)} ashore={total(@ports, @day)}/>
    <div class="legend">
      for shipment in desk.book.shipments { <CargoName shipment={shipment.id}/> }
    </div>
    <Places title="In port" exposures={@ports}/>
    <Places title="With ships alongside" exposures={@with_ships}/>
    <Places title="Afloat" exposures={@vessels}/>
    <h2>
      "Proposed bookings"
      <small>"Hatched bars are days in port. Click a name to pin that cargo."</small>
    </h2>
    for it in desk.plan.proposals key it.shipment.id { <JourneyLane proposal={it}/> }
  </section>
}

fn total(exposures: [Exposure], on_day: Day) -> Int { exposures.sum(it => it.on(on_day).value) }

view Ruler(afloat: Int, ashore: Int) {
  <div class="lane ruler">
    <div class="name">
      <strong class="cursor-date">{days.long(@day)}</strong>
      <small class="cursor-totals">
        <span>"{desk.brief(afloat)} afloat,"</span>
        " "
        <span>"{desk.brief(ashore)} in port"</span>
      </small>
    </div>
    <div class="scale">
      for tick in @axis.ticks() {
        <span class="tick" style.left="{@axis.percent(tick)}%">{days.day_and_month(tick)}</span>
      }
      <input
        type="range"
        aria-label="Day to read"
        aria-valuetext={days.long(@day)}
        min="0"
        max={@axis.span.length() - 1}
        value={@day - @axis.span.from}
        on.input={@chosen_day = @axis.span.from + value}
      />
    </div>
    <small class="figure">"On this day"</small>
  </div>
}

view Places(title: Str, exposures: [Exposure]) {
  if exposures.is_empty() { return }
  <h2>{title} <small>"Each dashed line is a limit."</small></h2>
  for exposure in exposures key exposure.limit.name { <PlaceLane exposure={exposure}/> }
}

view PlaceLane(exposure: Exposure) {
  limit = exposure.limit
  (held, at_peak) = (exposure.on(@day), exposure.limit_at_peak())

  <div class="lane place" role="group" aria-label={limit.name}>
    <div class="name">
      <strong>{limit.name}</strong>
      <small class.danger={exposure.peak > at_peak}>
        "Peak {desk.brief(exposure.peak)} of {desk.brief(at_peak)}"
      </small>
      if at_peak != limit.history.latest {
        <small>"Raised to {desk.brief(limit.history.latest)}"</small>
      }
    </div>
    <Track><Stack exposure={exposure}/></Track>
    <div class="figure" class.danger={held.value > held.limit}>
      if held.value > 0 { {desk.exact(held.value)} } else { "–" }
    </div>
  </div>
}

view Stack(exposure: Exposure) {
  has_ships = exposure.limit.scope is :with_ships(_, _)

  for breach in exposure.breaches key breach.period.span.from {
    <Shade class="over" span={breach.period.span}/>
  }
  <svg
    viewBox="0 0 {@axis.span.length()} {chart.height}"
    preserveAspectRatio="none"
    aria-hidden="true"
  >
    for i, band in chart.bands(exposure, @axis) key i {
      stay = band.stay
      place = if has_ships { " {wording.whereabouts(desk.book, stay.place)}" } else { "" }
      <path
        d={band.outline}
        class={cargo.color(stay.shipment)}
        class.dimmed={cargo.is_dimmed(stay.shipment)}
        data-tip="{desk.shipment_name(stay.shipment)}{place}, {desk.exact(stay.value)}, {desk.dates(stay.span)}"
      />
    }
    for it in chart.limit_lines(exposure, @axis) key it.left {
      <line class="limit" x1={it.left} x2={it.right} y1={it.level} y2={it.level}/>
    }
  </svg>
}

view JourneyLane(proposal: Proposal) {
  shipment = proposal.shipment

  <div class="lane journey {cargo.color(shipment.id)}" role="group" aria-label={shipment.name}>
    <div class="name">
      <CargoName shipment={shipment.id}/>
      <small>"{desk.brief(shipment.value)}, {desk.book.port_name(shipment.origin)}"</small>
    </div>
    <Track>
      for stay in proposal.booking.stays() key stay.span.from {
        place = wording.place_name(desk.book, stay.place)
        is_aboard = stay.place is :vessel(_)
        <Shade
          span={stay.span}
          class="stay"
          class.aboard={is_aboard}
          class.dimmed={cargo.is_dimmed(shipment.id)}
          data-tip="{place}, {desk.dates(stay.span)}"
        >
          if is_aboard and stay.is_pinned { <Icon name={icons.pin}/> }
          <span>{place}</span>
        </Shade>
      }
    </Track>
    <div class="figure"><OutlookBadge outlook={proposal.outlook()}/></div>
  </div>
}

// The part of a lane that's drawn against the axis. A click on it moves the cursor.
view Track(children: view()) {
  <div
    class="track"
    role="presentation"
    on.click={@chosen_day = @axis.day_at(event.x / event.width)}
  >
    <Shade class="past" span={Span { from: @axis.span.from, until: desk.book.today }}/>
    for tick in @axis.ticks() {
      <span class="rule" style.left="{@axis.percent(tick)}%"></span>
    }
    children()
    <Shade class="cursor" span={Span { from: @day, until: @day + 1 }}/>
  </div>
}

view Shade(span: Span, children: view(), ...div) {
  <div style.left="{@axis.percent(span.from)}%" style.width="{@axis.width(span)}%" ...>
    children()
  </div>
}
