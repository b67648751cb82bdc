// One shipment's part of a plan, and how it stands against its due date.
import ./book { Shipment }
import ./booking { Booking }
import ./days
import ./route { Sailing }

// `missed` is a pinned sailing that the cargo can no longer connect with.
pub data Proposal { shipment: Shipment, booking: Booking, missed: Sailing? }

// Stranded cargo is pinned to a ship, but no sailing can take it the rest of the way.
pub type Outlook = on_time | late(days: Int) | stranded | unbooked

pub fn Outlook.label(self) -> Text {
  match self {
    :on_time => "On time"
    :late(late) => "{days.count(late)} late"
    :stranded => "Stranded"
    :unbooked => "No route"
  }
}

pub fn Proposal.outlook(self) -> Outlook {
  if @booking.route.sailings.is_empty() { return :unbooked }
  if @booking.delivery() is none { return :stranded }
  late = @booking.days_late(@shipment.due)
  if late > 0 { :late(late) } else { :on_time }
}
