// The rules of the queue. Each compares the State before and after a change, for `State.rules`.
import ./booking_rules { joining, joining_drink }
import ./cups { Cup }
import ./fairness { Waiting }
import ./remake_rules { reopens }
import ./state { State }

pub fn cups_only_move_forward(before: State, after: State) -> Bool {
  after.cups.all_changes(before.cups, (_, old_cup, new_cup) => {
    cup = new_cup else return false
    was = old_cup else return cup.status is :waiting
    was.status.may_become(cup.status) and cup == Cup { ..was, status: cup.status }
  })
}

// This and the next rule name the harm itself, so they don't rely on `may_become`.
pub fn no_cup_is_taken_twice(before: State, after: State) -> Bool {
  after.cups.all_changes(before.cups, (_, old_cup, new_cup) => {
    was = old_cup else return true
    was.status is :waiting or (new_cup is some(cup) and not cup.is_open())
  })
}

pub fn no_started_cup_is_canceled(before: State, after: State) -> Bool {
  after.cups.all_changes(before.cups, (_, old_cup, new_cup) => {
    new_cup?.status is not some(:canceled(_, _)) or old_cup?.status is some(:waiting)
  })
}

pub fn only_the_next_cup_is_started(before: State, after: State) -> Bool {
  after.cups.all_changes(before.cups, (id, _, new_cup) => {
    new_cup?.status is not some(:making(_, _)) or before.next_up()?.id == id
  })
}

pub fn every_turn_is_counted(before: State, after: State) -> Bool {
  after.cups.all_changes(before.cups, (id, _, new_cup) => {
    cup = new_cup else return true
    cup.status is not :making(_, _)
      or after.turns == before.turns_after_serving(Waiting { id, customer_id: cup.customer_id })
  })
}

pub fn turns_are_remembered(before: State, after: State, now: Moment) -> Bool {
  has_started_one = not after.cups.all_changes(before.cups, (_, _, new_cup) => {
    new_cup?.status is not some(:making(_, _))
  })

  served = after.turns.served
  has_started_one or served == before.turns.served or served == before.turns_at(now).served
}

pub fn cups_are_in_the_right_hands(
  before: State,
  after: State,
  user_id: Str,
  is_staff: Bool,
) -> Bool {
  after.cups.all_changes(before.cups, (id, _, new_cup) => {
    cup = new_cup else return false
    match cup.status {
      :waiting if cup.replaces is not none => is_staff
      :waiting => cup.customer_id == user_id or joining_drink(before, after, id) is not none
      :making(barista_id, _) => is_staff and barista_id == user_id
      :done(_) => is_staff
      :canceled(by_id, _) => by_id == user_id and (is_staff or cup.customer_id == user_id)
    }
  })
}

// Every cup is kept. All but those that their customer cancels have to wait for the staff, so this
// is what limits the rows that one customer can add in a day.
pub fn canceled_cups_dont_pile_up(before: State, after: State, now: Moment) -> Bool {
  after.cups.all_changes(before.cups, (id, old_cup, new_cup) => {
    cup = new_cup else return true
    old_cup is not none
      or cup.replaces is not none
      or joining_drink(before, after, id) is not none
      or before.withdrawn_since(cup.customer_id, now - 24h) < 500
  })
}

pub fn baristas_arrive_by_taking_a_cup(before: State, after: State) -> Bool {
  after.at_bar_until.all_changes(before.at_bar_until, (id, old_until, _) => {
    old_until is not none or not after.cups.all_changes(before.cups, (_, _, new_cup) => {
      not (new_cup?.status is some(:making(barista_id, _)) and barista_id == id)
    })
  })
}

pub fn orders_are_own(before: State, after: State, user_id: Str) -> Bool {
  after.orders.all_changes(before.orders, (number, old_order, new_order) => {
    if reopens(before, after, number) { return true }
    if old_order is some(was) and was.customer_id != user_id { return false }
    order = new_order else return true
    order.customer_id == user_id or joining(before, after, number)?.customer_id == order.customer_id
  })
}

// The exception is that a remake goes before every cup that was ordered.
pub spec fn new_cups_go_last(before: State, after: State) -> Bool {
  every id: Int {
    if before.cups.row(id) is none and after.cups.row(id) is some(cup) {
      every other_id: Int {
        if before.cups.row(other_id) is some(other) {
          (id < other_id) == (cup.replaces is not none and other.replaces is none)
        }
      }
    }
  }
}
