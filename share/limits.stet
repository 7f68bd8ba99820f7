// The most drinks that one customer can have waiting, over all of their orders.
pub const max_drinks = 50

pub const max_note_length = 80
