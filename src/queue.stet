// The queue, as everyone who has an account may see it.
import server/backend { User }
import ./access
import ./account
import ./state { State }

// What's written on the side of a cup.
pub data Ticket { key id: Int, order_number: Int, customer: Text, drink: Text, is_mine: Bool }

pub data Board { rounds: List<List<Ticket>> }

export query board(user: User, db: State) -> Board {
  rounds = db.turns.deal(db.waiting())
  Board { rounds: rounds.map(round => round.map(drink => ticket(db, user, drink.id))) }
}

pub fn ticket(db: State, user: User, id: Int) -> Ticket {
  cup = access.cup(db, id)
  Ticket {
    id,
    order_number: cup.order_number,
    customer: account.name_of(db, cup.customer_id),
    drink: cup.drink,
    is_mine: cup.customer_id == user.id,
  }
}
