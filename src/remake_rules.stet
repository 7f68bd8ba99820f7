// The rules of remakes. Each compares the State before and after a change, for `State.rules`.
import ./cups { Cup }
import ./state { Order, State }

pub fn remakes_are_asked_for_in_time(
  before: State,
  after: State,
  is_staff: Bool,
  now: Moment,
) -> Bool {
  after.cups.all_changes(before.cups, (_, old_cup, new_cup) => {
    if old_cup is not none { return true }
    spilled_id = new_cup?.replaces else return true
    is_staff and before.cups.get(spilled_id)?.done_at() is some(at) and now < at + 15m
  })
}

pub fn no_cup_is_replaced_twice(before: State, after: State) -> Bool {
  after.cups.all_changes(before.cups, (_, old_cup, new_cup) => {
    if old_cup is some(was) { return new_cup?.replaces == was.replaces }
    spilled_id = new_cup?.replaces else return true
    after.cups.count_by(it => it.replaced, spilled_id) == 1
  })
}

// This names the harm itself, with no help from an index.
pub spec fn replacements_are_distinct(before: State, after: State) -> Bool {
  every id: Int {
    if before.cups.row(id) is none and after.cups.row(id)?.replaces is some(spilled_id) {
      every other: Int {
        other == id or after.cups.row(other)?.replaces != some(spilled_id)
      }
    }
  }
}

pub fn remakes_are_the_same_drink(before: State, after: State) -> Bool {
  begin_alike = after.cups.all_changes(before.cups, (id, old_cup, new_cup) => {
    if old_cup is not none { return true }
    spilled_id = new_cup?.replaces else return true
    spilled = after.cups.get(spilled_id) else return false
    new_cup == Cup { ..spilled, status: :waiting, replaces: spilled_id }
      and after.notes.get(id) == after.notes.get(spilled_id)
  })

  // Other rules keep a cup and its note from changing, but not a note from being added.
  begin_alike and after.notes.all_changes(before.notes, (id, _, _) => {
    cup = before.cups.get(id) else return true
    cup.replaces is none and before.replacement_of(id) is none
  })
}

// ## What a remake may change for someone other than its caller

pub fn is_new_remake(before: State, after: State, cup_id: Int) -> Bool {
  not before.cups.has(cup_id) and after.cups.get(cup_id)?.replaces is not none
}

// The order gets a remake, and changes only in no longer being picked up.
pub fn reopens(before: State, after: State, order_number: Int) -> Bool {
  was = before.orders.get(order_number) else return false
  after.orders.get(order_number) == Order { ..was, is_picked_up: false }
    and not after.cups.all_changes(before.cups, (id, _, new_cup) => {
      not (is_new_remake(before, after, id) and new_cup?.order_number == order_number)
    })
}
