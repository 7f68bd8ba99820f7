// Who may see and do what. An export that's only for staff says so by taking `Staff`.
import calls
import ./cups { Cup }
import ./state { State }

// Any user may see a cup, as they could on the counter.
pub fn cup(db: State, id: Int) -> Cup {
  db.cups.get(id) else fail calls.not_found("There's no such drink.")
}
