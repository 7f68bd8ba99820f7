// Each example has one barista, and drinks that take three minutes. Ann's booking is for 10:00.
import ./helpers { booking_of, today_at }

// The latest time for which Bo's booking would delay Ann's.
fn last_clash(anns: Int, bos: Int) -> Moment? {
  rush = Rush { finished: [], baristas: 1 }
  earlier = booking_of("ann", today_at(10, 0), List.filled(anns, 3))
  List.filled_by(180, minute => today_at(10, minute)).last_where(at => {
    later = booking_of("bo", at, List.filled(bos, 3))
    with_workloads([("earlier", earlier), ("later", later)], rush)[1].would_delay(earlier, rush)
  })
}

test "a single drink is delayed by work that has to begin before its time" {
  // Bo's two have to begin at 9:59, which is their six minutes before 10:05.
  expect last_clash(1, 2) == today_at(10, 5)
}

test "a tray is delayed by another that has to begin within a minute after its time" {
  expect last_clash(2, 2) == today_at(10, 7)
}

test "a tray is delayed by a single drink that has to begin within a minute after its last does" {
  // Ann's last begins at 9:57, and Bo's at 9:58.
  expect last_clash(2, 1) == today_at(10, 1)
}

test "the later tray's allowance counts all but the last two drinks of the earlier" {
  // Five of her seven are finished, so the bar is half busy. His allowance is half of six minutes,
  // and with his own nine that makes twelve.
  expect last_clash(7, 3) == today_at(10, 13)
}

test "however large the later booking is, its work begins at most two hours before its time" {
  expect last_clash(2, 50) == today_at(12, 1)
}
