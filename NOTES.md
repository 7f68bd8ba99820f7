# Notes

## Open questions
There are none.

## Rules that always hold
Who may see and do what:
- Nobody gets a new account without an invitation, apart from an admin named in the server's settings. A visitor can only accept an invitation, sign in or reset a password. An attempt to sign up is refused, and mails nothing.
- A customer sees the menu and the queue, with each drink and whose it is. They order, cancel and pick up only for themselves, and see only their own past orders.
- Only the customer and the staff can read a note on a drink.
- Until a booking joins the queue, only its customer and staff can see or cancel it, and only its customer can move it.
- Staff are the baristas. Only they change the menu, take a drink, mark one done or have one made again. They may cancel anyone's waiting drink, and they queue for their own like everyone else. Admins are staff who also give out roles.

Turns:
- Nobody gets a second turn while someone who was already waiting hasn't had one.
- Splitting an order gains nothing in places, and nor does canceling and ordering again. Luck isn't a gain, and there are four kinds: someone else's cancellation, how baristas happen to share the minutes, when they happen to pause, and the splitter's own drink being made again.
- Booking gains no place. A booking is in nobody's rounds, counts or estimates until it joins, and the queue is then just as if its customer had ordered at that moment.
- A barista can only take the drink that's next, and two baristas never take the same drink.
- Disabling someone leaves them with no drink waiting or booked, and leaves everyone else's drinks in the same order, remakes included.
- Nobody counts as at the bar once they've been disabled or made a member.

Drinks:
- A drink that's been started can't be canceled, or put back.
- A drink stays as it was ordered or booked, with its name, minutes and note, whatever happens to the menu. It's never lost.
- A note is ordered or booked exactly as it's shown, or not at all.
- A booking joins the queue at most once, and whole. Only being canceled or missed keeps it out.
- A finished drink gets at most one replacement, which has the same customer, name, minutes and note.
- A past order shows each of its own drinks with that drink's own note, and "Order again" copies them.
- A quote counts each drink's own minutes.
- Only your own cancellations count against you.
- After an outage, a repeated try is saved only once, and nothing unsaved is ever called saved.

## Other rules
Turns:
- A turn is one drink being started, however long it takes to make.
- In each round, those who haven't had a turn go first, in the order that they came, so a tray that has had one waits for as long as newcomers keep coming. The rest follow, longest since their turn first. A customer's own drinks are made in the order that they asked for them. Remakes are the exception to both orders, as below.
- A turn is forgotten once the line has come round to you and found nothing waiting. The line also comes round once nothing has been made for two minutes: to whoever is first in it, or all the way if nobody is waiting. So someone who orders later in a barista's break doesn't go ahead of the next drink, even if that's a tray's second.

The menu and the tray:
- A drink takes 1 to 30 whole minutes, and no two on the menu share a name. One that's sold out can't be ordered or booked.
- A note has up to 80 characters. A longer one stays on the tray whole, which says by how much it's too long, and can't be ordered or booked until it's shortened.
- A tray holds 50 drinks, and "Order again" adds as many as fit. It stays in its tab, with its notes, until it's ordered or booked, the tab is closed or the customer signs out.
- An order or a cancellation goes through whole or not at all.
- A customer can have 50 drinks waiting or booked, over all their orders and bookings, so a booking always has room to join. A remake counts toward the 50, but can take them over it.
- Someone who has canceled 500 of their own drinks in the last 24 hours, waiting or booked, is refused new orders and new bookings, and nothing else.
- Ordering a tray, or booking it for the same time, repeats an earlier try if the tray hasn't been touched since, even after a reload. If that try was saved, the page says so and empties the tray. Any other press after an outage is a new request. It may be stopped once, saying that it wasn't sent, and a tray is then kept.

What a customer is shown:
- The drinks ahead of your last one are those still waiting, including your own.
- Estimates share the drinks among the baristas who are at the bar, and assume that nobody else orders. With nobody at the bar, they assume that one barista starts now. A drink that's running late is expected in half a minute.
- A tray's allowance for the rush is the minutes of its drinks after the top one, times how busy the bar is, rounded up. Unless that's zero, the total is shown beside the quote, as in "or 53 min if it stays this busy".
- "Busy" is the minutes of other customers' drinks that were finished in the last 30 minutes, divided by 30 for each barista at the bar, or for one if nobody is. It's at most 1.
- A finished order is shown as ready until it's picked up, or for 15 minutes. A booked order's own card stays until 15 minutes after its booked time if that's later, even one that says the bar canceled it.
- A customer's history goes back 100 orders.

Baristas, and people who leave:
- A barista makes one drink at a time. Another can mark it done, in case they've left, and the first then stops counting as at the bar.
- A barista is at the bar from taking a drink until they step away, are disabled or made a member, or until ten minutes after they finished it or it was due. Someone who is enabled or made staff again counts only from taking a drink, and not from finishing one that they still held.
- Disabling someone cancels their waiting drinks and their bookings as the bar's cancellation, and People says so beforehand. None of their drinks can be made again while they're disabled. Enabling them brings back no drink, booking or turn, and a disabling that's refused cancels nothing.
- Deleting someone who hasn't accepted their invitation ends their link for good, and frees their address.

Remakes:
- Bar lists the drinks that were finished less than 15 minutes ago and haven't been replaced, remakes included, latest first, with customer and note. "Make again" refuses any other drink, saying why.
- A remake counts as asked for before every drink that was ordered, and after earlier remakes. So it goes ahead of its customer's other drinks, and if they have no turn remembered, ahead of everyone's. Otherwise it waits for those who were ahead of it at the press, for anyone left waiting since its customer's last turn, and for everyone who was ahead of it when someone was disabled. It stops waiting for each once they've had a turn or canceled all that they had waiting, even if they order again. Until then, newcomers who go ahead of them go ahead of it too. With nobody left to wait for, it goes before anyone who ordered after the press, and several such go in their customers' order in the line.
- When a remake goes early, the line only comes round to whoever would have been next, as in a break. So anyone else that it passes keeps their place, and their turn is still remembered.
- It takes the first drink's place in the order: on the card, in the queue's counts, on the barista's screen, in History and in "Order again". The card says "Being made again" until it's done, and the barista's screen says "Remake".
- The order isn't ready until then, and comes back under Order if it had been picked up. It's out of History meanwhile, and its minutes waited then run until the fresh drink was done.
- If a remake is canceled, the order shows that drink as canceled, since the first one was no good.
- Both drinks count as made in the last hour, and toward how busy the bar is.

Bookings:
- A tray can be booked for, or moved to, a whole minute that's later than now and at most seven days ahead, which is 168 hours even if the clocks change. Times are entered and shown in the device's zone.
- Bookings are looked at each whole minute, and whenever one is made or moved, even with nobody signed in. A look takes each once: earliest time first, then first booked. A move doesn't change when it was booked.
- A booking joins once the time left is no more than its quote plus its allowance, but never over two hours early. That quote treats these as ordered just before it, in the same order as the look: every other booking for the same time or earlier, and other customers' later ones that would delay it. So the minute that yours joins can hint that others have booked, though not who or what.
- A later booking would delay it if, at a bar with nothing else to do, it would be due to join before this one's last drink was started. That counts the later one's allowance, and the bookings for its own time or that would delay it in turn. Only bookings in the next four hours count.
- When a booking joins, any of its customer's bookings for an earlier time join just before it. Each gets the next order number, and its card and the barista's screen show the booked time.
- The card says that it's expected late once it's expected over a minute after that time. With less leeway, every tray that joined just in time would be called late.
- A booking that hasn't joined 30 minutes after its time, because the server was down, is missed and never joins.
- A booking is canceled whole. Moving or canceling one that has joined is refused, saying so. A cancellation is also refused if the booking has been moved since it was shown, and can then be made again.
- Customers see their bookings under Order, soonest first. One that was missed, or that the bar canceled, stays there saying so until a day after its time.
- Staff see everyone's coming bookings under Bar, soonest first, with customer, drinks, notes and total minutes.
