// The orders of a release that's being amended, as all of the amendment's tasks see them.
import tasks
import ./plan { Plan }
import ./record { Booking, Record, Standing }

pub type Ledger {
  bookings: Map<Text, Booking>,  // By id.
  postponement: Text? = none,    // It holds the reason.
  is_closed: Bool = false,       // No more withdrawals will become owed.
}

pub shared port Orders = Ledger {
  lose,
  retract,
  postpone,
  close,
  has_closed,
  owed,
  note_withdrawal,
  to_record,
}

// Wakes the tasks that are waiting for a withdrawal to become owed.
pub const changed = tasks.Notify.new()

pub fn open(earlier: Record) -> Ledger {
  Ledger { bookings: Map.of(earlier.bookings, booking => (booking.id, booking)) }
}

// The store doesn't hold this order as it was given, so it stops counting.
pub fn Ledger.lose(edit self, id: Text, has_other_terms: Bool) {
  edit booking = @bookings.get(id) else panic("the order is in the ledger")
  if has_other_terms { booking.has_other_terms = true }
  if booking.standing is :scheduled { booking.standing = record.absent }
  changed.wake_all()
}

// The store has taken back the approval that this order rests on, so it stops counting.
pub fn Ledger.retract(edit self, id: Text, why: Text) {
  edit booking = @bookings.get(id) else panic("the order is in the ledger")
  booking.retraction = why
  if booking.standing is :scheduled {
    booking.standing = :unconfirmed("the approval was taken back")
  }

  changed.wake_all()
}

pub fn Ledger.postpone(edit self, reason: Text) {
  @postponement = reason
  changed.wake_all()
}

pub fn Ledger.close(edit self) {
  @is_closed = true
  changed.wake_all()
}

pub fn Ledger.has_closed(self) -> Bool { @is_closed }

// Returns the order with this id, if it's to be withdrawn now.
pub fn Ledger.owed(self, id: Text) -> Booking? {
  booking = try @bookings.get(id)
  if booking.standing is :withdrawn { return none }
  if booking.standing is :unconfirmed(_) or @postponement is not none { booking } else { none }
}

pub fn Ledger.note_withdrawal(edit self, id: Text, standing: Standing) {
  edit booking = @bookings.get(id) else panic("the order is in the ledger")
  booking.standing = standing
}

pub fn Ledger.to_record(self, plan: Plan) -> Record {
  var latest = record.going_on(plan, @bookings.values())
  if @postponement is some(reason) { latest.decision = :postpone(reason) }
  latest
}
