// How much longer a tray may take than its quote, if others go on ordering as they have been.
import ./cups { Cup }
import ./state { Minutes }

pub const window_minutes = 30

// `finished` has the drinks that were finished in the window, and `baristas` is who is at the bar.
pub data Rush { finished: List<Cup>, baristas: Size }

// Newcomers go ahead of a tray that has had a turn, so it's the later drinks that they hold up.
// `also_made` is the minutes of any other drinks to count as finished.
pub fn Rush.allowance(self, customer_id: Str, tray: [Minutes], also_made: Size = 0) -> Int {
  require not tray.is_empty()

  // It's never more than the drinks after the first take, so a single drink has none.
  claim 0 <= result <= tray[1..].sum(minutes => Int(minutes))

  later = tray[1..].sum(minutes => Int(minutes))
  capacity = window_minutes * max(1, @baristas)
  for_others = @finished.sum(cup => if cup.customer_id == customer_id { 0 } else { cup.minutes })
  (later * min(for_others + also_made, capacity)).ceil_div(capacity)
}
