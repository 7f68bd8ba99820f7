import ./counter { Counter, Customer }

type Step = order(Customer) | order_three(Customer) | cancel(Customer) | make | make_two

fn apply(edit counter: Counter, step: Step) {
  match step {
    :order(customer) => counter.order(customer.name)
    :order_three(customer) => counter.order(customer.name.repeat(3))
    :cancel(customer) => counter.cancel(counter.drinks_of(customer.name))
    :make => counter.make()
    :make_two => counter.make(count: 2)
  }
}

// In a script, a letter orders a drink and a dash makes one.
fn made_by(script: Str) -> Text {
  var counter = Counter {}
  for letter in script.chars {
    if letter == '-' { counter.make() } else { counter.order("{letter}") }
  }

  counter.made
}

test "a tray is woven in with the orders behind it" {
  expect made_by("aaaabcc-------") == "abcacaa"
}

test "newcomers go ahead of a tray that has had a turn" {
  expect made_by("aaaa--bc----") == "aabcaa"
}

test "ordering again just after a turn doesn't make someone a newcomer" {
  expect made_by("bbba--a--a--") == "bababa"
}

test "someone who has sat out a round is a newcomer again" {
  expect made_by("abbbccc----a----") == "abcbacbc"
  expect made_by("abbb---ad---") == "abbadb"
}

test "a remake stops waiting for someone who cancels, even if they order again" {
  var counter = Counter {}
  counter.order("ab")
  counter.make()
  counter.remake("a")
  counter.cancel(counter.drinks_of("b"))
  counter.order("b")
  counter.make(count: 2)
  expect counter.made == "aab"
}

test "an empty queue has no rounds" { expect Turns {}.deal([]).is_empty() }

test "the rounds that are shown are the order that drinks are made in" (steps: List<Step>) {
  var counter = Counter {}
  for step in steps { apply(edit counter, step) }
  rounds = counter.turns.deal(counter.waiting)
  for round in rounds {
    customers = Set.of(counter.waiting.map(drink => drink.customer_id))
    expect round.size == customers.size
      and Set.of(round.map(drink => drink.customer_id)) == customers
    for drink in round {
      expect counter.turns.next(counter.waiting) == drink
      counter.make()
    }
  }

  expect counter.waiting.is_empty()
}

// Another customer's drink that has been started beside the whole tray isn't canceled at the other
// counter. That one would then have less to make, which isn't a gain from splitting.
fn apply_to_both(edit whole: Counter, edit split: Counter, splitter: Str, step: Step) {
  if step is :cancel(customer) and customer.name != splitter {
    theirs = split.drinks_of(customer.name)
    split.cancel(theirs.last_items(whole.drinks_of(customer.name).size))
  } else {
    apply(edit split, step)
  }

  apply(edit whole, step)
}

// X orders a whole tray at one counter. At the other they order a drink before each gap.
test "spreading an order over time makes none of its drinks sooner" (
  opening: List<Step>,
  gaps: List<(Step?, Step?, Step?)>,
) {
  var whole = Counter {}
  for step in opening { apply(edit whole, step) }
  var split = copy whole
  whole.order("x".repeat(gaps.size))
  for gap in gaps {
    split.order("x")
    for step in [gap.0, gap.1, gap.2].filter_map(step => step) {
      apply_to_both(edit whole, edit split, "x", step)
      expect split.turns_of('x') <= whole.turns_of('x')
    }
  }
}

test "canceling and ordering again makes nothing sooner" (opening: List<Step>, later: List<Step>) {
  var kept = Counter {}
  for step in opening { apply(edit kept, step) }
  var redone = copy kept
  apply(edit redone, :cancel(:a))
  redone.order("a".repeat(kept.drinks_of("a").size))
  for step in later {
    // Once these drinks have gone, any more are another order, which may be lucky or unlucky.
    if kept.drinks_of("a").is_empty() { break }

    apply_to_both(edit kept, edit redone, "a", step)
    expect redone.turns_of('a') <= kept.turns_of('a')
  }
}

// ## Luck, which NOTES.md doesn't count as a gain

test "ordering again can be sooner if it leaves someone else time to cancel" {
  (opening, expected) = each(("ab", "abacb"), ("ba", "baaba"))
  var counter = Counter {}
  counter.order(opening)
  steps: [Step] = [
    :make, :order(:a), :make_two, :order(:b), :order_three(:c), :order_three(:a), :make,
    :cancel(:c), :make,
  ]
  for step in steps { apply(edit counter, step) }
  expect counter.made == expected
}

// D cancels in time at one counter only. So B has sat out a round there, and not at the other.
test "a cancellation that comes too late can change the place of a later order" {
  (opening, expected) = each(("bbbad", "babcbccb"), ("bbbda", "bdacbcba"))
  var counter = Counter {}
  counter.order(opening)
  steps: [Step] = [
    :make_two, :cancel(:d), :make, :order_three(:c), :make_two, :make_two, :order_three(:b),
    :order_three(:a), :make,
  ]
  for step in steps { apply(edit counter, step) }
  expect counter.made == expected
}
