// What counts toward a customer's limits, beside their drinks that are waiting.
part of state

// How many drinks a customer has in bookings that are still to join.
pub fn State.booked_by(self, customer_id: Text) -> Int {
  @bookings
    .all_with_key(it => it.coming_for, customer_id)
    .values()
    .sum(booking => booking.drinks.size)
}

// How many of their own drinks a customer has canceled, whether they were waiting or booked.
pub fn State.withdrawn_since(self, customer_id: Text, start: Moment) -> Int {
  ordered = @cups.all_by(it => it.withdrawn).under(customer_id).from((customer_id, start)).count()
  trays =
    @bookings.all_by(it => it.withdrawn).under(customer_id).from((customer_id, start)).values()
  ordered + trays.sum(booking => booking.drinks.size)
}
