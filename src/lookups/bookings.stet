// Which bookings are still to join, and which have become orders.
part of state

// Those that are still to join, and are for no later than `end`. The earliest time is first, and
// then the first booked.
pub fn State.coming_bookings(self, end: Moment) -> List<(Text, Booking)> {
  claim every (id, booking) in result {
    @bookings.row(id) == booking and booking.fate is :coming and booking.at <= end
  }

  claim every id: Text {
    if @bookings.row(id) is some(booking) and booking.fate is :coming and booking.at <= end {
      result.has((id, booking))
    }
  }

  @bookings.all_by(it => it.coming).through(end).to_list()
}

fn State.joined_bookings(self, customer_id: Text, start: Moment) -> List<(Text, Booking)> {
  claim every id: Text {
    if @bookings.row(id) is some(booking)
        and booking.customer_id == customer_id
        and booking.fate is :joined(_)
        and start <= booking.at {
      result.has((id, booking))
    }
  }

  @bookings.all_by(it => it.joined).under(customer_id).from((customer_id, start)).to_list()
}

// The time that an order was booked for, if it was.
pub fn State.booked_time_of(self, order_number: Int) -> Moment? {
  @bookings.get(try @orders.get(order_number)?.booking_id)?.at
}
