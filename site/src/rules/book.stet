// All that the underwriter has entered for one client. The plan is worked out from this alone.
import json { Json }
import ./days { EnteredDay }
import ./history { EarlierLimit, LimitHistory }
import ./money { Amount, Currency }
import ./route { ClearanceDays, ConnectionDays, Id, Leg }

// An entry has this id until it's put in a book.
pub const new_id = 0

pub const max_delay = 365

pub type DelayDays = Int where 1 <= it <= max_delay, "Enter from 1 to 365 days."

// A saved book has each limit as two fields, so a port and a vessel do too. Read and change the
// pair as one LimitHistory, by the methods below.
pub data Port {
  key id: Id = new_id,
  name: Text,
  limit: Amount,
  earlier_limits: List<EarlierLimit> = [],
  // The second limit, on the cargo in the port and on the ships alongside together.
  limit_with_ships: Amount? = none,
  earlier_limits_with_ships: List<EarlierLimit> = [],
  connection_days: ConnectionDays,
  clearance_days: ClearanceDays,
}

pub fn Port.name_with_ships(self) -> Text { "{@name} with ships alongside" }

pub fn Port.history(self) -> LimitHistory {
  LimitHistory { latest: @limit, earlier: @earlier_limits }
}

fn Port.set_history(edit self, take it: LimitHistory) {
  (@limit, @earlier_limits) = (it.latest, it.earlier)
}

pub fn Port.history_with_ships(self) -> LimitHistory? {
  LimitHistory { latest: try @limit_with_ships, earlier: @earlier_limits_with_ships }
}

fn Port.set_history_with_ships(edit self, take it: LimitHistory?) {
  (@limit_with_ships, @earlier_limits_with_ships) = (it?.latest, it?.earlier else [])
}

// A vessel's visit to a port, as it's timetabled.
pub data Call { key id: Id = new_id, port: Id, arrives: EnteredDay, departs: EnteredDay }

pub data Vessel {
  key id: Id = new_id,
  name: Text,
  limit: Amount,
  earlier_limits: List<EarlierLimit> = [],
  calls: List<Call>,
}

pub fn Vessel.history(self) -> LimitHistory {
  LimitHistory { latest: @limit, earlier: @earlier_limits }
}

fn Vessel.set_history(edit self, take it: LimitHistory) {
  (@limit, @earlier_limits) = (it.latest, it.earlier)
}

// A vessel's or a port's own limit, or else a port's second one.
pub type LimitId = own(Id) | with_ships(Id)

pub table Stage | label: Str       | verb: Str {
  arrival       | "Arrival at"     | "reaches"
  departure     | "Departure from" | "leaves"
}

// A delay to a call's arrival or departure moves every later date of that voyage too.
pub data Delay { key id: Id = new_id, call: Id, stage: Stage, days: DelayDays }

// `pins` are the first legs of the shipment's route, which the planner may not change.
pub data Shipment {
  key id: Id = new_id,
  name: Text,
  value: Amount,
  origin: Id,
  destination: Id,
  ready: EnteredDay,
  due: EnteredDay,
  pins: List<Leg> = [],
}

// What the planner keeps to when it can't have both.
pub table Priority | label: Str {
  due_dates        | "Keep to due dates"
  limits           | "Keep to limits"
}

pub data Book {
  client: Text,
  currency: Currency = :gbp,
  // The planning date. No new booking is made on a ship that left before it.
  today: EnteredDay,
  priority: Priority = :due_dates,
  // The default is for a book that was saved before there was a choice. A new client starts with
  // it.
  counts_at_origin: Bool = false,
  ports: List<Port> = [],
  vessels: List<Vessel> = [],
  shipments: List<Shipment> = [],
  delays: List<Delay> = [],
  // Each shipment's route before the latest change, which a replan only leaves for a better plan.
  last_routes: Map<Id, List<Leg>> = Map(),
  last_id: Id = new_id,
}

pub Book is Json

pub fn Book.port(self, id: Id) -> read Port? { @ports.first_where(port => port.id == id) }

pub fn Book.vessel(self, id: Id) -> read Vessel? { @vessels.first_where(it => it.id == id) }

pub fn Book.shipment(self, id: Id) -> read Shipment? { @shipments.first_where(it => it.id == id) }

pub fn Book.delay(self, id: Id) -> read Delay? { @delays.first_where(it => it.id == id) }

pub fn Book.port_name(self, id: Id) -> Text { @port(id)?.name else "an unknown port" }

pub fn Book.vessel_name(self, id: Id) -> Text { @vessel(id)?.name else "an unknown vessel" }

pub fn Vessel.position_of(self, call: Id) -> Size? { @calls.find_where(it => it.id == call) }

pub fn Book.vessel_making(self, call: Id) -> read Vessel? {
  @vessels.first_where(vessel => vessel.position_of(call) is not none)
}

fn Book.id_for(edit self, id: Id) -> Id {
  if id != new_id { return id }
  @last_id += 1
  @last_id
}

// Replaces the entry that has the same id, or else adds this one.
fn put<T>(edit entries: List<T>, take entry: T, id_of: fn(T) -> Id) -> Id {
  id = id_of(entry)
  match entries.find_where(other => id_of(other) == id) {
    some(position) => entries[position] = entry
    none => entries.push(entry)
  }

  id
}

pub fn Book.put_port(edit self, take port: Port) -> ignorable Id {
  port.id = @id_for(port.id)
  if @port(port.id) is some(saved) {
    port.set_history(history.after_typing(port.limit, saved.history()))
    second = port.limit_with_ships.map(it => history.after_typing(it, saved.history_with_ships()))
    port.set_history_with_ships(second)
  }

  put(edit @ports, port, it => it.id)
}

// If this takes away a call that has a delay or a pin, the book won't pass its checks.
pub fn Book.put_vessel(edit self, take vessel: Vessel) -> ignorable Id {
  claim @delays == old @delays and @shipments == old @shipments

  vessel.id = @id_for(vessel.id)
  if @vessel(vessel.id) is some(saved) {
    vessel.set_history(history.after_typing(vessel.limit, saved.history()))
  }

  for edit call in vessel.calls { call.id = @id_for(call.id) }
  put(edit @vessels, vessel, it => it.id)
}

pub fn Book.put_shipment(edit self, take shipment: Shipment) -> ignorable Id {
  shipment.id = @id_for(shipment.id)
  put(edit @shipments, shipment, it => it.id)
}

pub fn Book.put_delay(edit self, take delay: Delay) -> ignorable Id {
  delay.id = @id_for(delay.id)
  put(edit @delays, delay, it => it.id)
}

// A delay only goes when its call does, and no other is added.
spec fn keeps_delays(book: Book, earlier: [Delay]) -> Bool {
  book.delays == earlier.filter(delay => any vessel in book.vessels {
    any call in vessel.calls { call.id == delay.call }
  })
}

// Removes whichever port, vessel, shipment or delay has this id.
pub fn Book.remove(edit self, id: Id) {
  claim keeps_delays(self, (old @delays).filter(it => it.id != id))
  claim @shipments == (old @shipments).filter(it => it.id != id)
  claim @vessels == (old @vessels).filter(it => it.id != id)
  claim @ports == (old @ports).filter(it => it.id != id)

  @ports.retain(it => it.id != id)
  @vessels.retain(it => it.id != id)
  @shipments.retain(it => it.id != id)
  @delays.retain(it => it.id != id)
  @drop_orphaned_delays()
}

fn Book.drop_orphaned_delays(edit self) {
  claim keeps_delays(self, old @delays) and identical(self, Book { ..old self, delays: @delays })

  @delays = @delays.filter(delay => @vessel_making(delay.call) is not none)
}

// Replaces each of the book's limits with what `change` makes of it.
fn Book.change_limits(edit self, change: fn(LimitId, LimitHistory) -> LimitHistory) {
  for edit it in @vessels { it.set_history(change(:own(it.id), it.history())) }
  for edit it in @ports {
    it.set_history(change(:own(it.id), it.history()))
    second = it.history_with_ships() else continue
    it.set_history_with_ships(change(:with_ships(it.id), second))
  }
}

// Gives every day the latest figures.
pub fn Book.forget_earlier_limits(edit self) {
  @change_limits((_, was) => LimitHistory { latest: was.latest })
}

// Raises this limit, and no other, from the planning date.
pub fn Book.raise_limit(edit self, which: LimitId, amount: Amount) {
  claim identical(self, Book { ..old self, ports: @ports, vessels: @vessels })
  claim @ports.size == old @ports.size and every i, was in old @ports {
    if which == :own(was.id) {
      @ports[i].is_raised(was, amount, @today)
    } else if which == :with_ships(was.id) {
      @ports[i].is_raised_with_ships(was, amount, @today)
    } else {
      @ports[i] == was
    }
  }

  claim @vessels.size == old @vessels.size and every i, was in old @vessels {
    if which == :own(was.id) {
      @vessels[i].is_raised(was, amount, @today)
    } else {
      @vessels[i] == was
    }
  }

  today = @today
  @change_limits((it, was) => if it == which { was.raised_to(amount, today) } else { was })
}

// These three read the saved fields themselves, so that a slip in a method above can't hide.
spec fn Vessel.is_raised(self, was: Vessel, limit: Amount, today: EnteredDay) -> Bool {
  before = LimitHistory { latest: was.limit, earlier: was.earlier_limits }
  after = LimitHistory { latest: @limit, earlier: @earlier_limits }
  self == Vessel { ..was, limit, earlier_limits: @earlier_limits }
    and history.is_raised(after, before, limit, today)
}

spec fn Port.is_raised(self, was: Port, limit: Amount, today: EnteredDay) -> Bool {
  before = LimitHistory { latest: was.limit, earlier: was.earlier_limits }
  after = LimitHistory { latest: @limit, earlier: @earlier_limits }
  self == Port { ..was, limit, earlier_limits: @earlier_limits }
    and history.is_raised(after, before, limit, today)
}

spec fn Port.is_raised_with_ships(self, was: Port, limit: Amount, today: EnteredDay) -> Bool {
  latest = was.limit_with_ships else return self == was
  before = LimitHistory { latest, earlier: was.earlier_limits_with_ships }
  earlier = @earlier_limits_with_ships
  self == Port { ..was, limit_with_ships: limit, earlier_limits_with_ships: earlier }
    and history.is_raised(LimitHistory { latest: limit, earlier }, before, limit, today)
}

pub fn Book.set_pins(edit self, id: Id, pins: [Leg]) {
  for edit shipment in @shipments {
    if shipment.id == id { shipment.pins = pins }
  }
}
