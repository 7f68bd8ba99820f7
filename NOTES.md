# Notes

## Open questions
- **Should starting this version tidy up after people who were disabled or demoted under an earlier one?** It doesn't, since only staff may cancel someone's drink or say who is at the bar. Any drinks that they still have waiting stay until staff cancel them under Bar, and such a barista stops counting within 40 minutes of taking their last drink, or ten of finishing it.

## Rules that always hold
Who may see and do what:
- Nobody gets a new account without an invitation, apart from an admin named in the server's settings.
- A visitor can only accept an invitation, sign in or reset a password. An attempt to join is refused, and mails nothing.
- A customer sees the menu and the queue, with each drink and whose it is. They order, cancel and pick up only for themselves, and see only their own past orders.
- Only the customer and the staff can read a note on a drink.
- Staff are the baristas. Only they change the menu, take a drink or mark one done. They may cancel anyone's waiting drink, and they queue for their own like everyone else.
- Admins are staff who also give out roles.

The queue:
- Nobody gets a second turn while someone who was already waiting hasn't had one.
- Splitting an order gains nothing in places, and nor does canceling and ordering again. Luck from someone else's cancellation, or from how baristas happen to share the minutes, isn't a gain.
- Disabling someone leaves them with no drink waiting, and leaves everyone else's drinks in the same order.
- Nobody counts as at the bar once they've been disabled or made a member.
- A barista can only take the drink that's next.
- Two baristas never take the same drink.
- A drink that's been started can't be canceled, or put back.
- A drink stays as it was ordered, whatever happens to the menu, and is never lost.
- A past order shows each of its own drinks with that drink's own note, and "Order again" copies them.
- A quote counts each drink's own minutes.
- Only your own cancellations count against you.

## Other rules
- A turn is one drink being started, however long it takes to make.
- In each round, those who haven't had a turn go first, in the order that they came. The rest follow, longest since their turn first. A customer's own drinks are made in the order that they asked for them.
- A newcomer goes ahead of a tray that has had a turn, so that tray waits for as long as newcomers keep coming.
- A turn is forgotten once the line has come round to you and found nothing waiting. The line also comes round once nothing has been made for two minutes: to whoever is next, or all the way if nobody is waiting. So someone who orders later in a barista's break doesn't go ahead of the next drink, even if that's a tray's second.
- The drinks ahead of your last one are those still waiting, including your own.
- A note has up to 80 characters, and can't be changed once it's ordered.
- A tray that hasn't been ordered stays in its tab, with its notes, until that's closed or the customer signs out.
- A customer can have 50 drinks waiting, over all their orders.
- Someone who has canceled 500 of their own drinks in the last 24 hours can't order, though they can still cancel.
- Disabling someone cancels their waiting drinks as the bar's cancellation, so these don't count toward their 500. Started drinks are finished as usual. Enabling them brings no drink back, and no turn. If the disabling is refused, nothing is canceled. People says beforehand that disabling cancels waiting drinks.
- A drink takes 1 to 30 whole minutes, and no two on the menu share a name.
- A sold-out drink can't be ordered, but any that are waiting stay in the queue.
- An order or a cancellation goes through whole or not at all.
- A barista makes one drink at a time. Another can mark it done, in case they've left, and the first then stops counting as at the bar.
- Estimates share the drinks among the baristas who are at the bar, and assume that nobody else orders. With nobody at the bar, they assume that one barista starts now. A drink that's running late is expected in half a minute.
- A barista is at the bar from taking a drink until they step away, or until ten minutes after they finished it or it was due.
- Someone who is disabled or made a member leaves the bar at once. If that's undone, they count again only from taking a drink, and not from finishing one that they still held. A drink in their hands stays started. A change between staff and admin leaves them at the bar.
- A finished order is shown as ready until it's picked up, or for 15 minutes.
- A customer's history goes back 100 orders.
