// When each drink should be ready, if nobody else orders.
import ./cups { Cup }
import ./fairness { Turns, Waiting }

// `ready_at` has every drink that's waiting or being made, by its id.
pub data Forecast { rounds: List<List<Waiting>>, ready_at: Map<Int, Moment> }

// Hands out the waiting drinks in their order, each to whichever barista is free first.
pub fn Forecast.new(
  open_cups: Map<Int, Cup>,
  turns: Turns,
  barista_ids: [Text],
  now: Moment,
) -> Forecast {
  claim result.rounds == turns.deal(cups.waiting_among(open_cups))

  // Every drink that's still to come gets a time, which is never in the past.
  claim every id, cup in open_cups {
    if cups.is_in_id_order(open_cups) and cup.is_open() { result.ready_at.has(id) }
  }

  claim every id, at in result.ready_at { open_cups.has(id) and at >= now }

  var ready_at = Map<Int, Moment>()

  // With nobody at the bar, the best guess is that one barista starts now.
  var free_at = List.filled(max(1, barista_ids.size), now)
  for id, cup in open_cups {
    :making(barista_id, since) = cup.status else continue
    due = max(since + 1m * cup.minutes, now + 30s)
    ready_at[id] = due
    if barista_ids.find(barista_id) is some(barista) { free_at[barista] = due }
  }

  rounds = turns.deal(cups.waiting_among(open_cups))
  for drink in rounds.flat_map(round => round) {
    invariant (every at in free_at { at >= now }) and every _, at in ready_at { at >= now }

    cup = open_cups.get(drink.id) else panic("only open cups are dealt")
    free_at.sort()
    free_at[0] += 1m * cup.minutes
    ready_at[drink.id] = free_at[0]
  }

  Forecast { rounds, ready_at }
}

// The waiting drinks that will be started before the last of these, or none if none is waiting.
pub fn Forecast.ahead_of_last(self, cup_ids: [Int]) -> List<Waiting>? {
  spec drinks = @rounds.flat_map(round => round)
  claim if result is some(ahead) {
    ahead.size < drinks.size
      and ahead == drinks[..ahead.size]
      and cup_ids.has(drinks[ahead.size].id)
  }

  claim every i, drink in drinks {
    if cup_ids.has(drink.id) { result is some(ahead) and i <= ahead.size }
  }

  var line = @rounds.flat_map(round => round)
  last = try line.find_last_where(drink => cup_ids.has(drink.id))
  line.truncate(last)
  line
}

// Both are rounded up to the minute, so that they don't change each time that a screen asks.
pub data Estimate { at: Moment, minutes: Int }

// When all of these will be ready, or none if there's nothing left to make. With several baristas,
// the last drink to be started isn't always the last to be done.
pub fn Forecast.estimate(self, cup_ids: [Int], now: Moment) -> Estimate? {
  latest = try cup_ids.filter_map(id => @ready_at.get(id)).max()
  Estimate { at: latest.round_up(1m), minutes: (latest - now).round_up(1m) / 1m }
}
