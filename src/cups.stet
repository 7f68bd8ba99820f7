// A cup is one drink that someone has ordered. These are the steps that it can go through.
import server/private_rows { Private }
import server/store
import ./fairness { Waiting }
import ./queue_spec { is_oldest_first }
import ./state { DrinkName, Minutes, Note }

// The drink's name and minutes are copied from the menu, which may change later.
pub data Cup {
  order_number: Int,
  customer_id: Text,
  drink: DrinkName,
  minutes: Minutes,
  status: Status = :waiting,
  replaces: Int? = none,  // the id of the finished cup, if this is a remake
}

// A drink that has been picked from the menu, and isn't in the queue yet.
pub data TrayDrink { name: DrinkName, minutes: Minutes, note: Private<Note>? = none }

pub fn TrayDrink.cup(self, order_number: Int, customer_id: Text) -> Cup {
  Cup { order_number, customer_id, drink: @name, minutes: @minutes }
}

// The cups of order 12 are 12001, 12002 and so on. So ids sort as the drinks were asked for, and
// aren't easily mistaken for order numbers.
pub fn id_of(order_number: Int, position: Int) -> Int {
  require 0 <= position < 999

  order_number * 1000 + position + 1
}

// Remakes count up from far below zero. So they sort as they were asked for, before every cup that
// was ordered, and an order can have any number of them.
pub const first_remake_id = -1_000_000_000_000

pub fn id_of_remake(earlier_remakes: Size) -> Int {
  require first_remake_id + earlier_remakes < 0

  first_remake_id + earlier_remakes
}

pub fn order_number_in(cup_id: Int) -> Int { cup_id / 1000 }

pub type Status =
  | waiting
  | making(barista_id: Text, since: Moment)
  | done(at: Moment)
  | canceled(user_id: Text, at: Moment)

pub table Status.may_become(self, next: Status) -> Bool {
  :waiting      | :making(_, _)   => true
  :waiting      | :canceled(_, _) => true
  :making(_, _) | :done(_)        => true
  _             | _               => false
}

// Whether the bar still has work to do on it.
pub fn Cup.is_open(self) -> Bool { @status is :waiting | :making(_, _) }

pub fn Cup.done_at(self) -> Moment? {
  if @status is :done(at) { at } else { none }
}

pub spec fn is_in_id_order(cups: Map<Int, Cup>) -> Bool {
  entries = cups.entry_list()
  every j in 0..entries.size {
    every i in 0..j { entries[i].key < entries[j].key }
  }
}

pub fn waiting_among(cups: Map<Int, Cup>) -> List<Waiting> {
  claim if is_in_id_order(cups) { is_oldest_first(result) }
  claim every id, cup in cups {
    if cup.status is :waiting { result.has(Waiting { id, customer_id: cup.customer_id }) }
  }

  claim every drink in result {
    cups.get(drink.id) is some(cup)
      and cup.status is :waiting
      and cup.customer_id == drink.customer_id
  }

  var waiting = List<Waiting>()
  for id, cup in cups {
    if cup.status is :waiting { waiting.push(Waiting { id, customer_id: cup.customer_id }) }
  }

  waiting
}

pub data CupIndexes {
  order: store.Index<Int>,
  is_open: store.Index<Bool>,
  closed_at: store.Index<Moment>,
  barista: store.Index<Text>,
  withdrawn: store.Index<(Text, Moment)>,  // by its customer, if they canceled it themselves
  replaced: store.Index<Int>,
}

pub CupIndexes is store.Indexes<Int, Cup> {
  fn add_keys(edit self, _id: Int, cup: Cup) {
    @order.add(cup.order_number)
    @is_open.add(cup.is_open())
    if cup.replaces is some(spilled_id) { @replaced.add_unique(spilled_id) }
    match cup.status {
      :waiting => {}
      :making(barista_id, _) => @barista.add_unique(barista_id)  // Each makes one at a time.
      :done(at) => @closed_at.add(at)
      :canceled(user_id, at) => {
        @closed_at.add(at)
        if user_id == cup.customer_id { @withdrawn.add((user_id, at)) }
      }
    }
  }
}
