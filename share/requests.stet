// After an outage, the page takes the same call from the same button for another try at the one
// that's in doubt. So a mutation that can rightly be made twice with the same arguments also takes
// one of these, which differs for each new request. Most never read it.
pub type RequestId = Int

// The code of the refusal for a tray that has already been ordered or booked.
pub const already_sent = "already_sent"

pub fn new_request() -> RequestId { Random.below(1 << 53) }
