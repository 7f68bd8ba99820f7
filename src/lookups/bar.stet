// Who is at the bar, what they're making, and how busy they've been.
part of state

pub fn State.baristas(self, now: Moment) -> List<Text> {
  claim every id: Text {
    result.has(id) == (@at_bar_until.row(id) is some(until) and now < until)
  }

  @at_bar_until.all().to_list().filter(((_, until)) => now < until).map(((id, _)) => id)
}

pub fn State.being_made(self) -> List<Int> { @cups.all_by(it => it.barista).keys() }

pub fn State.rush(self, now: Moment) -> Rush {
  closed = @closed_since(now - 1m * rush.window_minutes)
  Rush { finished: closed.filter(cup => cup.status is :done(_)), baristas: @baristas(now).size }
}
