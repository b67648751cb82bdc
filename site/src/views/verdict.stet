// Whether the limits hold, and for each one that doesn't, when, by how much and because of what.
import icons { Icon }
import ../desk
import ../rules/exposure { Breach, Exposure, Limit }
import ../rules/findings
import ../rules/money { Amount }
import ../rules/plan { Plan }
import ../rules/wording
import ./cargo { CargoName }

live to_raise = findings.broken_ahead(desk.plan)

pub view Verdict() {
  <section class="card verdict" class.broken={not @to_raise.is_empty()}>
    <div role="status">
      <h2>
        <Icon name={if @to_raise.is_empty() { icons.shield_check } else { icons.triangle_alert }}/>
        {headline(desk.plan)}
      </h2>
      <p>{explanation()}</p>
      <LeftOut plan={desk.plan}/>
    </div>
    for exposure in @to_raise key exposure.limit.list_key() { <BrokenLimit exposure={exposure}/> }
  </section>
}

// Unless it waits at its origin, cargo with no route isn't counted, so a verdict on the limits is
// misleading without this.
pub view LeftOut(plan: Plan) {
  unbooked =
    plan.proposals.count(it => it.outlook() == :unbooked and it.booking.at_origin() is none)

  if unbooked == 0 { return }
  <p class="danger">
    "That leaves out {unbooked.with_noun("shipment", "shipments")} with no route."
  </p>
}

pub fn headline(plan: Plan) -> Text {
  count = findings.broken_ahead(plan).size
  if count > 0 {
    return "{count.with_noun("limit needs", "limits need")} raising"
  }

  if findings.broken_earlier(plan).is_empty() {
    "Every limit holds"
  } else {
    "No limit needs raising"
  }
}

fn explanation() -> Text {
  if @to_raise.is_empty() {
    if desk.plan.exposures.all(it => it.peak == 0) { return "Nothing is booked yet." }
    tightest = findings.tightest(desk.plan) else return "Nothing counts from the planning date on."
    return "The tightest is {tightest.limit.name}, with {desk.exact(tightest.spare())} to spare."
  }

  total = "By {desk.exact(@to_raise.sum(it => it.raise()))} in all."
  if not desk.plan.is_best {
    return "{total} That's the least found, but not every plan was tried."
  }

  match desk.book.priority {
    :due_dates => "{total} No plan needs less without more late days."
    :limits => "{total} No plan needs less."
  }
}

view BrokenLimit(exposure: Exposure) {
  limit = exposure.limit

  <article aria-label="{limit.name} limit">
    <header>
      <h3>{limit.name}</h3>
      <strong class="raise danger">"+{desk.exact(exposure.raise())}"</strong>
    </header>
    <Breaches limit={limit} breaches={exposure.breaches_ahead()}/>
    if Amount.of(exposure.peak_ahead) is some(enough) {
      <button class="small" on.click={desk.change(book => limit.raise_in(edit book, enough))}>
        "Raise {limit.name} to {desk.exact(enough)}"
      </button>
    }
  </article>
}

// No raise can help with these, but she still has to know when a limit was over and why.
pub view EarlierBreaches() {
  live exposures = findings.broken_earlier(desk.plan)

  if @exposures.is_empty() { return }
  <section class="card earlier">
    <h2>"Over on earlier days"</h2>
    <p>"These are before the planning date, so they need no raise."</p>
    for it in @exposures key it.limit.list_key() {
      <article aria-label="{it.limit.name} on earlier days">
        <h3>{it.limit.name}</h3>
        <Breaches limit={it.limit} breaches={it.earlier_breaches()}/>
      </article>
    }
  </section>
}

// Each figure is given once, above the breaches of it.
view Breaches(limit: Limit, breaches: [Breach]) {
  for i, breach in breaches key breach.period.span.from {
    figure = breach.period.limit
    if i == 0 or figure != breaches[i - 1].period.limit {
      <p>
        "The limit {if figure == limit.history.latest { "is" } else { "was" }} {desk.exact(figure)}."
      </p>
    }
    <BreachDays breach={breach} has_ships={limit.scope is :with_ships(_, _)}/>
  }
}

view BreachDays(breach: Breach, has_ships: Bool) {
  period = breach.period

  <div class="breach">
    <dl>
      <div class="total"><dt>{desk.dates(period.span)}</dt><dd>{desk.exact(period.value)}</dd></div>
      for stay in period.cargo.sorted_by(it => -it.value) key stay.shipment {
        <div>
          <dt>
            <CargoName shipment={stay.shipment} is_pinned={stay.is_pinned}/>
            if has_ships {
              " " <small class="muted">{wording.whereabouts(desk.book, stay.place)}</small>
            }
          </dt>
          <dd>{desk.exact(stay.value)}</dd>
        </div>
      }
    </dl>
    if breach.is_pinned {
      <span class="badge danger">"Broken by pinned cargo alone"</span>
    }
  </div>
}
