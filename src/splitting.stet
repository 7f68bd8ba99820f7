// Proves that splitting an order gains nothing, by comparing two bars that see the same events. At
// one, a customer orders a whole tray and leaves it alone. At the other they hold any of it back,
// and order and cancel whenever they like.
part proofs/splitting

import ./fairness { Waiting }
import ./queue_spec { Queue, Wait, place_in }

// The claims on `orders.place`, `orders.cancel`, `schedule.look`, `people.set_disabled`,
// `remakes.make_again` and `bar.take_next` show that these are what the server does to its queue. A
// press is a barista asking for the next drink. In a `rest`, neither bar makes anything for two
// minutes. In a `lull`, that's only so where the order was split. `rewait` allows for any change in
// whom the remakes wait for, as when someone is disabled.
pub spec type Event =
  | order(Waiting)
  | cancel(Waiting)
  | remake(Waiting)
  | press
  | rest
  | lull
  | rewait(whole: List<Wait>, split: List<Wait>)

pub spec data Bar { queue: Queue, started: List<Waiting> = [] }

spec fn Bar.after(self, event: Event) -> Bar {
  waiting = @queue.waiting
  match event {
    :order(drink) => Bar { ..self, queue: Queue { ..@queue, waiting: waiting + [drink] } }
    :cancel(drink) if waiting.has(drink) => Bar { ..self, queue: @queue.without([drink.id]) }
    :remake(drink) => Bar { ..self, queue: @queue.with_remake(drink) }
    :press if @queue.next() is some(drink) => {
      Bar { queue: @queue.after_starting(drink), started: @started + [drink] }
    }
    :rest | :lull => Bar { ..self, queue: @queue.after_rest() }
    else => self
  }
}

spec fn Bar.with_waits(self, remakes: [Wait]) -> Bar {
  Bar { ..self, queue: Queue { ..@queue, remakes } }
}

// The customer whose remake is next, if they aren't first in line.
spec fn Bar.goes_early(self) -> Text? {
  if @queue.next() == @queue.first_in_line() { none } else { @queue.next()?.customer_id }
}

pub spec data Bars { splitter: Text, whole: Bar, split: Bar }

spec fn Bars.after(self, event: Event) -> Bars {
  if event is :rewait(at_whole, at_split) {
    return Bars { ..self, whole: @whole.with_waits(at_whole), split: @split.with_waits(at_split) }
  }

  whole = match event {
    :order(drink) | :cancel(drink) if drink.customer_id == @splitter => @whole
    :lull => @whole
    else => @whole.after(event)
  }

  Bars { splitter: @splitter, whole, split: @split.after(event) }
}

spec fn Bars.after_all(self, events: [Event]) -> Bars {
  last = events.last() else return self
  @after_all(events[..events.size - 1]).after(last)
}

// This leaves out some real events, which PROOFS.md describes.
spec fn Bars.is_covered(self, event: Event) -> Bool {
  (whole, split) = (@whole.queue.waiting, @split.queue.waiting)
  match event {
    :rest | :rewait(_, _) => true

    // A remake may go ahead of the line if it's someone else's, the line has reached the whole
    // tray, and it doesn't pass that. The other cases are only tested, or aren't always so.
    :press => {
      (at_whole, at_split) = (@whole.goes_early(), @split.goes_early())
      served = @whole.queue.served
      (at_whole is none or place_in(served, at_whole else "") < place_in(served, @splitter))
        and (at_split is none or (at_split != @splitter and @has_reached_the_tray()))
    }

    // Every real order is covered, since ids only go up.
    :order(drink) => every other in whole + split { other.id < drink.id }

    // Only a lull that comes of having run out of drinks, and so having started fewer. If splitting
    // changes when the barista pauses in any other way, it can gain a place, which is luck.
    :lull => @whole.started.size > @split.started.size

    // Not someone else's remake that takes the place of the whole tray's drink as the next. That's
    // only tested.
    :remake(drink) => {
      (every other in whole + split { other.id != drink.id })
        and (@whole.queue.first_in_line()?.customer_id != @splitter
          or @whole.queue.with_remake(drink).first_in_line()?.customer_id == @splitter)
    }

    // Not someone else canceling a drink that, beside the whole tray, would have been started. That
    // can let a split order get ahead, as NOTES.md says.
    :cancel(drink) => drink.customer_id == @splitter or whole.has(drink) or not split.has(drink)
  }
}

spec fn count_for(customer_id: Text, drinks: [Waiting]) -> Int {
  drinks.count(drink => drink.customer_id == customer_id)
}

// `queue` has the whole tray in it. Until all of that has been started, splitting it has never had
// more drinks started, so none of them is sooner. The splitter's remakes count among those started.
pub proof fn splitting_gains_nothing(
  queue: Queue,
  splitter: Text,
  held_back: [Int],
  events: [Event],
) {
  spec start = Bars {
    splitter,
    whole: Bar { queue },
    split: Bar { queue: queue.without(held_back) },
  }

  spec end = start.after_all(events)

  require queue.is_valid()
  require every drink in queue.waiting {
    drink.customer_id == splitter or not held_back.has(drink.id)
  }

  require every i, event in events { start.after_all(events[..i]).is_covered(event) }

  claim count_for(splitter, end.whole.started)
    >= min(count_for(splitter, end.split.started), count_for(splitter, queue.waiting))

  starts_level(start, held_back)
  stays_ahead(start, events)
}
