// A queue with no server, which drives `Turns` as the server's calls do. Each customer is a letter.
import ./cups
import ./fairness { Turns, Waiting }

pub type Customer = a | b | c | d

// `made` has the customer of each drink that has been started.
pub data Counter {
  turns: Turns = Turns {},
  waiting: List<Waiting> = [],
  made: Text = "",
  asked_for: Int = 0,
}

pub fn Counter.order(edit self, customers: Str) {
  for letter in customers.chars {
    @asked_for += 1
    @waiting.push(Waiting { id: @asked_for, customer_id: "{letter}" })
  }
}

pub fn Counter.remake(edit self, customer_id: Str) {
  @asked_for += 1
  drink = Waiting { id: cups.first_remake_id + @asked_for, customer_id }
  @turns = @turns.with_remake(drink, @waiting)
  @waiting.push(drink)
  @waiting.sort_by(it => it.id)
}

pub fn Counter.cancel(edit self, drinks: [Waiting]) {
  @waiting.retain(drink => not drinks.has(drink))
  @turns = @turns.after_canceling(@waiting)
}

// A turn with nothing to make is written as a dot.
pub fn Counter.make(edit self, count: Int = 1) {
  for _ in 0..count {
    drink = @turns.next(@waiting) else {
      @made.add(".")
      continue
    }

    @made.add(drink.customer_id)
    @turns = @turns.after_serving(drink, @waiting)
    @waiting.retain(other => other != drink)
  }
}

pub fn Counter.rest(edit self) { @turns = @turns.after_rest(@waiting) }

pub fn Counter.drinks_of(self, customer_id: Str) -> List<Waiting> {
  @waiting.filter(drink => drink.customer_id == customer_id)
}

pub fn Counter.turns_of(self, customer: u8) -> Int { @made.bytes.count(it => it == customer) }
