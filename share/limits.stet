// The most drinks that one customer can have waiting or booked, over all of their trays.
pub const max_drinks = 50

pub const max_note_length = 80
