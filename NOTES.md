# Notes

## Open questions
- **Is it luck if splitting gains a place because the splitter's own drink is made again?** A remake waits behind newcomers only while a tray is ahead of it, and whether one is can depend on when its customer ordered. Bo orders two teas, and Ann two lattes. Cy orders after two drinks have been made, Ann's first is made again after three, and Di then orders. The line is Di, Bo, Ann. If Ann had held her lattes back until just before Cy, it would be Cy, Ann, Di. The rule for remakes needs both, and nobody can choose a spill, so for now it counts as luck.

## Rules that always hold
Who may see and do what:
- Nobody gets a new account without an invitation, apart from an admin named in the server's settings.
- A visitor can only accept an invitation, sign in or reset a password. An attempt to join is refused, and mails nothing.
- A customer sees the menu and the queue, with each drink and whose it is. They order, cancel and pick up only for themselves, and see only their own past orders.
- Only the customer and the staff can read a note on a drink.
- Until a booking joins the queue, only its customer and staff can see or cancel it, and only its customer can move it.
- Staff are the baristas. Only they change the menu, take a drink, mark one done or have one made again. They may cancel anyone's waiting drink, and they queue for their own like everyone else.
- Admins are staff who also give out roles.

The queue:
- Nobody gets a second turn while someone who was already waiting hasn't had one.
- Splitting an order gains nothing in places, and nor does canceling and ordering again. Luck from someone else's cancellation, from how baristas happen to share the minutes, or from when they happen to pause, isn't a gain.
- Disabling someone leaves them with no drink waiting or booked, and leaves everyone else's drinks in the same order.
- Nobody counts as at the bar once they've been disabled or made a member.
- A barista can only take the drink that's next.
- Two baristas never take the same drink.
- A drink that's been started can't be canceled, or put back.
- A drink stays as it was ordered, whatever happens to the menu, and is never lost.
- A note is ordered or booked exactly as it's shown, or not at all.
- A past order shows each of its own drinks with that drink's own note, and "Order again" copies them.
- A quote counts each drink's own minutes.
- Only your own cancellations count against you.
- A booking joins the queue at most once, whole and as booked. Only being canceled or missed keeps it out.
- Booking gains no place. It has none until it joins, and then the queue is just as if its customer had ordered at that moment.
- A finished drink gets at most one replacement, and only when staff ask for it.
- A replacement has the same customer, name, minutes and note as the drink that it replaces.

After an outage:
- A repeated try is saved only once, and nothing unsaved is ever called saved.

## Other rules
- A turn is one drink being started, however long it takes to make.
- In each round, those who haven't had a turn go first, in the order that they came. The rest follow, longest since their turn first. A customer's own drinks are made in the order that they asked for them. Remakes are the exception to both orders, as below.
- A newcomer goes ahead of a tray that has had a turn, so that tray waits for as long as newcomers keep coming.
- A turn is forgotten once the line has come round to you and found nothing waiting. The line also comes round once nothing has been made for two minutes: to whoever is first in it, or all the way if nobody is waiting. So someone who orders later in a barista's break doesn't go ahead of the next drink, even if that's a tray's second.
- The drinks ahead of your last one are those still waiting, including your own.
- A note has up to 80 characters, and can't be changed once it's ordered or booked. A longer one stays on the tray whole, which says by how much it's too long, and can't be ordered or booked until it's shortened.
- A tray that hasn't been ordered or booked stays in its tab, with its notes, until that's closed or the customer signs out.
- Ordering a tray, or booking it for the same time, repeats an earlier try if the tray hasn't been touched since, even after a reload. If that try was saved, the page says so and empties the tray.
- Any other press after an outage is a new request. It may be stopped once, saying that it wasn't sent, and a tray is then kept.
- A customer can have 50 drinks waiting or booked, over all their orders and bookings, so a booking always has room to join. A remake counts toward the 50, but can take them over it.
- Someone who has canceled 500 of their own drinks in the last 24 hours, waiting or booked, can't order or book. They can still cancel and move a booking, their bookings still join, and their drinks can still be made again.
- Disabling someone cancels their waiting drinks and their bookings as the bar's cancellation, so these don't count toward their 500. Started drinks are finished as usual. Enabling them brings back no drink, booking or turn. If the disabling is refused, nothing is canceled. People says beforehand that disabling cancels both.
- A drink takes 1 to 30 whole minutes, and no two on the menu share a name.
- A sold-out drink can't be ordered or booked, but any that are waiting stay in the queue.
- An order or a cancellation goes through whole or not at all.
- A barista makes one drink at a time. Another can mark it done, in case they've left, and the first then stops counting as at the bar.
- Estimates share the drinks among the baristas who are at the bar, and assume that nobody else orders. With nobody at the bar, they assume that one barista starts now. A drink that's running late is expected in half a minute.
- A barista is at the bar from taking a drink until they step away, or until ten minutes after they finished it or it was due.
- Someone who is disabled or made a member leaves the bar at once. If that's undone, they count again only from taking a drink, and not from finishing one that they still held. A drink in their hands stays started. A change between staff and admin leaves them at the bar.
- A finished order is shown as ready until it's picked up, or for 15 minutes. A booked order's card stays until 15 minutes after its booked time if that's later, even one that says the bar canceled it. That doesn't keep it under Queue or Bar.
- A customer's history goes back 100 orders.

Remakes:
- Bar lists the drinks that were finished less than 15 minutes ago, latest first, with customer and note. Any of the staff can press "Make again" on one, and it then leaves the list for good. Any other drink is refused, saying why.
- It's also refused while the drink's customer is disabled, since they're to have nothing waiting.
- The fresh drink waits like any other, whatever has happened to the menu, and starting it is a turn. Once it's done, it's listed and can be made again itself.
- It counts as asked for before every drink that was ordered, and after earlier remakes. So it goes ahead of its customer's other drinks, and if they have no turn remembered, ahead of everyone's.
- It waits for those who were ahead of it at the press, and for anyone who has been left waiting since its customer's last turn. Once they've had their turns, it goes before anyone who ordered after the press. Until then, newcomers who go ahead of them go ahead of it too.
- It stops waiting for someone who cancels all that they have waiting, even if they order again. But disabling someone doesn't move it ahead of anyone, since it then waits for everyone who was ahead of it.
- Remakes that have nobody left to wait for go in their customers' order in the line.
- When one goes early, the line only comes round to whoever would have been next, as in a break. So anyone else that it passes keeps their place, and their turn is still remembered.
- It takes the first drink's place in the order: on the card, in the queue's counts, on the barista's screen, in History and in "Order again". The card says "Being made again" until it's done, and the barista's screen says "Remake".
- The order isn't ready until then, and comes back under Order if it had been picked up. It's out of History meanwhile, and its minutes waited then run until the fresh drink was done.
- While it's waiting, it can be canceled like any other drink. The order then shows that drink as canceled, since the first one was no good, even if "Make again" was pressed by mistake.
- Both drinks count as made in the last hour, and toward how busy the bar is.

The rush:
- A tray's allowance is the minutes of its drinks after the first, times how busy the bar is, rounded up. The first is the one at the top of the tray.
- "Busy" is the minutes of other customers' drinks that were finished in the last 30 minutes, divided by 30 for each barista at the bar, or for one if nobody is. It's at most 1.
- Unless the allowance is zero, the quote has the total beside it, as in "or 53 min if it stays this busy". No quote or estimate includes it.

Bookings:
- A tray can be booked for a whole minute that's later than now and at most seven days ahead, which is 168 hours even if the clocks change. Times are entered and shown in the device's zone.
- Booked drinks aren't waiting, so they're in nobody's rounds, counts or estimates. They keep their names, minutes and notes, and join whatever happens to the menu.
- Bookings are looked at each whole minute, and whenever one is made or moved, even with nobody signed in. A look takes each once: earliest time first, then first booked. A move doesn't change when it was booked.
- A booking joins once the time left is no more than its quote plus its allowance, but never over two hours early. That quote treats these as ordered just before it, in the same order as the look: every other booking for the same time or earlier, and other customers' later ones that would delay it. So the minute that yours joins can hint that others have booked, though not who or what.
- A later booking would delay it if, at a bar with nothing else to do, it would be due to join before this one's last drink was started. That counts the later one's allowance, and the bookings for its own time or that would delay it in turn. Only bookings in the next four hours count.
- When a booking joins, any of its customer's bookings for an earlier time join just before it.
- On joining it's an ordinary order, placed at that moment with the next number. Its card and the barista's screen show the booked time.
- The card says that it's expected late once it's expected over a minute after that time. With less leeway, every tray that joined just in time would be called late.
- A booking that hasn't joined 30 minutes after its time, because the server was down, is missed and never joins.
- Until it joins, its customer can move a booking to any time that can be booked, and they or staff can cancel it whole. After that both are refused, saying that it has joined.
- A cancellation is refused if the booking has been moved since it was shown, and can then be made again.
- Customers see their bookings under Order, soonest first. One that was missed, or that the bar canceled, stays there saying so until a day after its time.
- Staff see everyone's coming bookings under Bar, soonest first, with customer, drinks, notes and total minutes.
