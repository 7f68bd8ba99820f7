// The idea: the whole tray's bar is never idle, so it has started at least as many drinks. If the
// splitter is level with the tray when the line comes round to them, nobody else has had more turns
// at the tray's bar than at theirs. So the next drink at the tray's bar can only be the tray's.
part of splitting

spec fn Bar.turns_of(self, customer_id: Text) -> Int { count_for(customer_id, @started) }
spec fn Bar.left_of(self, customer_id: Text) -> Int { count_for(customer_id, @queue.waiting) }

spec fn Bar.is_behind(self, other: Text, splitter: Text) -> Bool {
  place_in(@queue.served, other) >= place_in(@queue.served, splitter)
}

// How many more turns `other` has had than the splitter, plus one if they're ahead in the line.
spec fn Bar.lead_of(self, other: Text, splitter: Text) -> Int {
  @turns_of(other) - @turns_of(splitter) + Int(not @is_behind(other, splitter))
}

spec fn Bar.has_come_round(self, splitter: Text) -> Bool {
  every drink in @queue.waiting { @is_behind(drink.customer_id, splitter) }
}

// Splitting has left this customer with no fewer drinks, and no smaller a lead.
spec fn Bars.loses_nothing(self, other: Text) -> Bool {
  @whole.turns_of(other) + @whole.left_of(other) <= @split.turns_of(other) + @split.left_of(other)
    and @whole.lead_of(other, @splitter) <= @split.lead_of(other, @splitter)
}

spec fn Bars.others_lose_nothing(self) -> Bool {
  every other: Text { other == @splitter or @loses_nothing(other) }
}

// Until the tray's first turn, the bars differ only in that the splitter's drinks are later.
spec fn Bars.are_in_step(self) -> Bool {
  (whole, split) = (@whole.queue.waiting, @split.queue.waiting)
  @whole.queue.served == @split.queue.served
    and @whole.started == @split.started
    and (every drink in whole { drink.customer_id == @splitter or split.has(drink) })
    and every drink in split {
      if drink.customer_id != @splitter {
        whole.has(drink)
      } else {
        any own in whole { own.customer_id == @splitter and own.id <= drink.id }
      }
    }
}

spec fn Bars.is_whole_ahead(self) -> Bool {
  @whole.queue.is_valid()
    and @split.queue.is_valid()
    and @whole.started.size >= @split.started.size
    and @whole.turns_of(@splitter) >= @split.turns_of(@splitter)
    and @others_lose_nothing()
    and (@has_reached_the_tray() or @are_in_step())
}

spec fn Bars.has_reached_the_tray(self) -> Bool {
  place_in(@whole.queue.served, @splitter) >= 0
    or @whole.queue.first_in_line()?.customer_id == @splitter
}

spec fn Bars.is_tray_waiting(self) -> Bool {
  any drink in @whole.queue.waiting { drink.customer_id == @splitter }
}

proof fn starts_level(bars: Bars, held_back: [Int]) {
  spec queue = bars.whole.queue

  require queue.is_valid(),
    bars.whole == Bar { queue },
    bars.split == Bar { queue: queue.without(held_back) }
  require every drink in queue.waiting {
    drink.customer_id == bars.splitter or not held_back.has(drink.id)
  }

  claim bars.is_whole_ahead()

  prove every other: Text {
    if other != bars.splitter { bars.whole.left_of(other) == bars.split.left_of(other) }
  } by {
    unfold queue.without(held_back)
  }
}

proof fn stays_ahead(start: Bars, events: [Event]) {
  spec end = start.after_all(events)
  spec splitter = start.splitter
  spec tray_size = start.whole.left_of(splitter)

  require start.is_whole_ahead(), start.whole.started.is_empty()
  require every i, event in events { start.after_all(events[..i]).is_covered(event) }

  claim end.splitter == splitter
  claim if end.whole.turns_of(splitter) < tray_size {
    end.whole.turns_of(splitter) + end.whole.left_of(splitter) >= tray_size and end.is_whole_ahead()
  }

  if events.last() is some(event) {
    earlier = events[..events.size - 1]
    stays_ahead(start, earlier)
    bars = start.after_all(earlier)
    if bars.whole.turns_of(splitter) < tray_size {
      tray_loses_no_drink(bars, event)
      event_keeps_whole_ahead(bars, event)
    }
  }
}

proof fn tray_loses_no_drink(bars: Bars, event: Event) {
  spec was = bars.whole
  spec whole = bars.after(event).whole
  spec splitter = bars.splitter

  require was.queue.is_valid(), bars.is_covered(event)

  claim whole.turns_of(splitter) + whole.left_of(splitter)
    >= was.turns_of(splitter) + was.left_of(splitter)

  if event is :remake(drink) { one_is_added(was.queue, drink, splitter) }
  if event is :cancel(drink) { one_is_removed(was.queue, drink, splitter) }
  if was.queue.next() is some(drink) { one_is_removed(was.queue, drink, splitter) }
}

proof fn one_is_removed(queue: Queue, drink: Waiting, customer_id: Text) {
  claim if queue.is_valid() and queue.waiting.has(drink) {
    count_for(customer_id, queue.without([drink.id]).waiting)
      == count_for(customer_id, queue.waiting) - Int(drink.customer_id == customer_id)
  }

  permutation_sum(
    [drink] + queue.after_starting(drink).waiting,
    queue.waiting,
    it => Int(it.customer_id == customer_id),
  )
}

proof fn one_is_added(queue: Queue, drink: Waiting, customer_id: Text) {
  spec after = queue.with_remake(drink)

  require queue.is_valid(), every other in queue.waiting { other.id != drink.id }

  claim count_for(customer_id, after.waiting)
    == count_for(customer_id, queue.waiting) + Int(drink.customer_id == customer_id)

  queue_spec.same_drinks(after.without([drink.id]).waiting, queue.waiting)
  one_is_removed(after, drink, customer_id)
}

proof fn event_keeps_whole_ahead(bars: Bars, event: Event) {
  require bars.is_whole_ahead(), bars.is_tray_waiting(), bars.is_covered(event)
  claim bars.after(event).is_whole_ahead()

  if event is :order(drink) { order_keeps_whole_ahead(bars, drink) }
  if event is :cancel(drink) { cancel_keeps_whole_ahead(bars, drink) }
  if event is :remake(drink) { remake_keeps_whole_ahead(bars, drink) }
  if event is :rewait(at_whole, at_split) { waits_keep_whole_ahead(bars, at_whole, at_split) }
  if event is :rest { rest_keeps_whole_ahead(bars) }
  if event is :lull { lull_keeps_whole_ahead(bars) }
  if event is :press {
    if bars.has_reached_the_tray() {
      press_keeps_whole_ahead(bars)
    } else {
      press_keeps_in_step(bars)
    }
  }
}

proof fn order_keeps_whole_ahead(bars: Bars, drink: Waiting) {
  require bars.is_whole_ahead(), bars.is_tray_waiting(), bars.is_covered(:order(drink))
  claim bars.after(:order(drink)).is_whole_ahead()
}

proof fn cancel_keeps_whole_ahead(bars: Bars, drink: Waiting) {
  spec after = bars.after(:cancel(drink))

  require bars.is_whole_ahead(), bars.is_covered(:cancel(drink))

  claim after.is_whole_ahead()

  prove every other: Text { other == bars.splitter or after.loses_nothing(other) } by {
    one_is_removed(bars.whole.queue, drink, other)
    one_is_removed(bars.split.queue, drink, other)
  }
}

proof fn remake_keeps_whole_ahead(bars: Bars, drink: Waiting) {
  spec after = bars.after(:remake(drink))

  require bars.is_whole_ahead(), bars.is_covered(:remake(drink))

  claim after.is_whole_ahead()

  prove every other: Text { other == bars.splitter or after.loses_nothing(other) } by {
    one_is_added(bars.whole.queue, drink, other)
    one_is_added(bars.split.queue, drink, other)
  }
}

proof fn waits_keep_whole_ahead(bars: Bars, at_whole: [Wait], at_split: [Wait]) {
  require bars.is_whole_ahead()
  claim bars.after(:rewait(at_whole, at_split)).is_whole_ahead()
}

proof fn rest_keeps_whole_ahead(bars: Bars) {
  spec splitter = bars.splitter
  spec after = bars.after(:rest)

  require bars.is_whole_ahead(), bars.is_tray_waiting()

  claim after.is_whole_ahead()

  // If the rest forgets the splitter, then it forgets the tray's turn too, or the tray is ahead.
  if bars.has_reached_the_tray() and bars.split.has_come_round(splitter) {
    tray_is_next_or_ahead(bars)
  }

  prove every other: Text { other == splitter or after.loses_nothing(other) } by {
    rest_changes_a_lead(bars.whole, splitter, other)
    rest_changes_a_lead(bars.split, splitter, other)
  }

  queue_spec.rest_keeps_next(bars.whole.queue)
  if not bars.has_reached_the_tray() and bars.whole.queue.first_in_line() is some(drink) {
    prove bars.split.queue.is_first_in_line(drink)
  }
}

proof fn lull_keeps_whole_ahead(bars: Bars) {
  spec after = bars.after(:lull)

  require bars.is_whole_ahead(), bars.is_covered(:lull)

  claim after.is_whole_ahead()

  // Being forgotten is worth one turn, which the tray has had while the other bar stood idle.
  if bars.split.has_come_round(bars.splitter) { tray_has_a_turn_in_hand(bars) }
  prove every other: Text { other == bars.splitter or after.loses_nothing(other) } by {
    rest_changes_a_lead(bars.split, bars.splitter, other)
  }
}

proof fn rest_changes_a_lead(bar: Bar, splitter: Text, other: Text) {
  require bar.queue.is_valid()
  claim bar.after(:rest).lead_of(other, splitter)
    == if bar.has_come_round(splitter) {
      bar.turns_of(other) - bar.turns_of(splitter)
    } else {
      bar.lead_of(other, splitter)
    }
}

proof fn tray_is_next_or_ahead(bars: Bars) {
  spec splitter = bars.splitter

  require bars.is_whole_ahead(), bars.is_tray_waiting(), bars.has_reached_the_tray()
  require bars.split.has_come_round(splitter)

  claim bars.whole.has_come_round(splitter)
    or bars.whole.turns_of(splitter) > bars.split.turns_of(splitter)

  // Imagine a press at which no remake goes early.
  plain = bars.whole.with_waits([])
  prove plain.queue.first_in_line() == bars.whole.queue.first_in_line()
    and plain.goes_early() is none
  pressed = Bars { ..bars, whole: plain.after(:press) }
  prove every other: Text { other == splitter or pressed.loses_nothing(other) } by {
    nobody_gains_on_the_tray(plain, splitter, other)
    press_loses_no_drink(plain, other)
  }

  tray_has_a_turn_in_hand(pressed)
}

proof fn press_keeps_in_step(bars: Bars) {
  spec after = bars.after(:press)

  require bars.is_whole_ahead(), bars.is_tray_waiting(), bars.are_in_step()
  require bars.whole.goes_early() is none, bars.split.goes_early() is none
  require bars.whole.queue.first_in_line()?.customer_id != bars.splitter

  claim after.is_whole_ahead()

  if bars.whole.queue.first_in_line() is some(drink) {
    prove bars.split.queue.first_in_line() == some(drink)
    prove every other: Text { other == bars.splitter or after.loses_nothing(other) } by {
      one_is_removed(bars.whole.queue, drink, other)
      one_is_removed(bars.split.queue, drink, other)
    }

    prove after.are_in_step()
  }
}

proof fn press_keeps_whole_ahead(bars: Bars) {
  spec splitter = bars.splitter
  spec after = bars.after(:press)

  require bars.is_whole_ahead(), bars.is_tray_waiting(), bars.has_reached_the_tray()
  require bars.is_covered(:press)

  claim after.is_whole_ahead()

  // The press is taken at one bar and then at the other.
  halfway = Bars { ..bars, whole: after.whole }
  nobody_gains_on_the_tray(bars.whole, splitter, splitter)
  prove every other: Text { other == splitter or halfway.loses_nothing(other) } by {
    nobody_gains_on_the_tray(bars.whole, splitter, other)
    press_loses_no_drink(bars.whole, other)
  }

  if bars.split.has_come_round(splitter) { tray_has_a_turn_in_hand(halfway) }
  prove every other: Text { other == splitter or after.loses_nothing(other) } by {
    only_the_absent_fall_back(bars.split, splitter, other)
    press_loses_no_drink(bars.split, other)
  }
}

proof fn press_loses_no_drink(bar: Bar, customer_id: Text) {
  spec after = bar.after(:press)

  require bar.queue.is_valid()

  claim after.turns_of(customer_id) + after.left_of(customer_id)
    == bar.turns_of(customer_id) + bar.left_of(customer_id)

  if bar.queue.next() is some(drink) { one_is_removed(bar.queue, drink, customer_id) }
}

proof fn nobody_gains_on_the_tray(bar: Bar, splitter: Text, other: Text) {
  spec after = bar.after(:press)

  require bar.queue.is_valid(), any drink in bar.queue.waiting { drink.customer_id == splitter }
  require place_in(bar.queue.served, splitter) >= 0
    or bar.queue.first_in_line()?.customer_id == splitter
  require if bar.goes_early() is some(id) { not bar.is_behind(id, splitter) }

  claim after.lead_of(other, splitter) <= bar.lead_of(other, splitter)
  claim place_in(after.queue.served, splitter) >= 0 and after.started.size > bar.started.size

  press_moves(bar, splitter)
  press_moves(bar, other)
}

// Where a press leaves a customer who isn't served, given the two places that it depends on.
proof fn press_moves(bar: Bar, customer_id: Text) {
  require bar.queue.is_valid()
  claim if bar.queue.next() is some(drink) and bar.queue.first_in_line() is some(first) {
    (served, after) = (bar.queue.served, bar.after(:press).queue.served)
    (place, started) = (place_in(served, customer_id), place_in(served, drink.customer_id))
    forgotten = place_in(served, first.customer_id)
    place_in(after, drink.customer_id) >= 0
      and (customer_id == drink.customer_id
        or (place_in(after, customer_id)
            == max(place - forgotten - 1, -1) - Int(forgotten < started < place)
          and place_in(after, customer_id) < place_in(after, drink.customer_id)))
  }

  if bar.queue.next() is some(drink) { queue_spec.rest_keeps_order(bar.queue, customer_id) }
}

proof fn only_the_absent_fall_back(bar: Bar, splitter: Text, other: Text) {
  spec lead = bar.after(:press).lead_of(other, splitter)

  require bar.queue.is_valid(), other != splitter, bar.goes_early() != splitter

  claim lead >= bar.lead_of(other, splitter)
    or (bar.has_come_round(splitter)
      and bar.left_of(other) == 0
      and lead >= bar.turns_of(other) - bar.turns_of(splitter))

  press_moves(bar, splitter)
  press_moves(bar, other)
}

proof fn tray_has_a_turn_in_hand(bars: Bars) {
  require bars.others_lose_nothing(), bars.split.has_come_round(bars.splitter)
  require bars.whole.started.size > bars.split.started.size
  claim bars.whole.turns_of(bars.splitter) > bars.split.turns_of(bars.splitter)

  if bars.whole.turns_of(bars.splitter) <= bars.split.turns_of(bars.splitter) {
    no_more_in_all(bars.whole.started, bars.split.started)
  }
}

proof fn no_more_in_all(drinks: [Waiting], others: [Waiting]) {
  require every id: Text { count_for(id, drinks) <= count_for(id, others) }
  decreases drinks.size
  claim drinks.size <= others.size

  if drinks.first() is some(first) {
    prove count_for(first.customer_id, drinks) > 0
    if others.find_where(other => other.customer_id == first.customer_id) is some(at) {
      no_more_in_all(drinks[1..], others[..at] + others[at + 1..])
    }
  }
}
