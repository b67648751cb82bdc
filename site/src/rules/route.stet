// Sailings, and the routes that can be made of them. A route can't be built if a connection that's
// still to be made is too short, so nothing can propose one.
import ./days { Day }

// Ports, vessels, calls, delays and shipments all take their ids from one counter.
pub type Id = Int where 0 <= it <= 1_000_000_000

pub type ConnectionDays = Int where 1 <= it <= 90, "Enter from 1 to 90 days."
pub type ClearanceDays = Int where 0 <= it <= 90, "Enter from 0 to 90 days."

// A stretch of one vessel's voyage, named by the calls at which cargo is loaded and discharged.
pub data Leg { load: Id, discharge: Id }

// A leg with its ports, and its dates after any delays.
pub data Sailing {
  leg: Leg,
  vessel: Id,
  from: Id,
  to: Id,
  departs: Day,
  arrives: Day,
  // The time that cargo needs at `to`, either to change ships or to be delivered.
  connection_days: ConnectionDays,
  clearance_days: ClearanceDays,
} where departs < arrives and arrives + clearance_days + 1 < days.forever

// `today` is the planning date.
pub type Route { pub readonly today: Day, pub readonly sailings: List<Sailing> }
  // Each ship leaves from the port that the one before reached, and at least a day later.
  claim every i in 1..@sailings.size {
    @sailings[i].from == @sailings[i - 1].to and @sailings[i].departs > @sailings[i - 1].arrives
  }
  // So the cargo is never on two ships at once.
  claim every later in 0..@sailings.size {
    every earlier in 0..later { @sailings[earlier].arrives < @sailings[later].departs }
  }
  // A ship that's still to leave allows the time needed there.
  claim every i in 1..@sailings.size {
    @sailings[i].departs < @today
      or @sailings[i].departs - @sailings[i - 1].arrives >= @sailings[i - 1].connection_days
  }

pub fn Route.empty(today: Day) -> Route { Route { today, sailings: [] } }

// Returns this route followed by `next`, or none if cargo couldn't make the connection.
pub fn Route.followed_by(self, next: Sailing) -> Route? {
  claim if result is some(longer) {
    longer.today == @today and longer.sailings == @sailings + [next]
  }

  // No connection that's long enough is refused.
  claim (result is none) == (@sailings.last() is some(last) and is_missed(last, next, @today))

  if @sailings.last() is some(last) and not can_connect(last, next, @today) { return none }
  Route { today: @today, sailings: @sailings + [next] }
}

// A ship that's still to leave has to allow the port's time. A day is enough for one that has left,
// since only a pin puts cargo on her, and that records what happened.
pub fn can_connect(landed: Sailing, next: Sailing, today: Day) -> Bool {
  claim result == not is_missed(landed, next, today)

  needed = if next.departs < today { 1 } else { landed.connection_days }
  landed.to == next.from and landed.arrives + needed <= next.departs
}

// Once a ship has left, the port's connection time has no say in whether it was missed.
pub spec fn is_missed(landed: Sailing, next: Sailing, today: Day) -> Bool {
  next.from != landed.to
    or next.departs <= landed.arrives
    or today <= next.departs < landed.arrives + landed.connection_days
}

pub fn Route.legs(self) -> List<Leg> { @sailings.map(sailing => sailing.leg) }
