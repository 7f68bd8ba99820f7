# What's proved and what's tested
This is the full account, of which README.md has a summary.

The proofs are about what the server saves and sends, and not the page, apart from one that a tray's row becomes a line of an order with its whole note, unless that's too long. They trust Stet's libraries to store rows and to say who is signed in, and they say nothing of a call that panics.

## Proved for every call
`stet prove` shows these, whichever call is made.

Turns:
- While someone is left waiting, nobody gets two turns, whatever is ordered or canceled meanwhile. That doesn't limit the wait, since newcomers can keep going first.
- Only the next drink can be started. That's the oldest drink of the first in line, among those who have a remake with nobody left to wait for, or else among everyone. Customers who have no turn remembered are first in line, by their oldest drink, and then whoever's turn was longest ago.
- Each turn is counted, and a pause at the bar never changes which drink is next.
- A new drink counts as the newest, except that a remake counts as older than every drink that was ordered.

Drinks:
- Two baristas never take the same drink, and a drink that's been started is never canceled or put back.
- A drink keeps its name, minutes and customer, and is never removed.
- A note is written by its drink's customer, or copied from their booking or from the drink that's being made again. It's never changed, and can only be opened for them or for staff.
- A drink gets at most one replacement. Only staff can ask for it, and only less than 15 minutes after the drink was finished.
- A replacement is in the same order, with the same customer, name, minutes and note.

Bookings:
- A booking keeps its customer and its drinks, and is never removed. Once it has joined the queue, been canceled or been missed, it never changes.
- It becomes at most one order, which is placed as it joins and has each of its drinks as booked, with its note.
- It never joins over two hours early. From 30 minutes after its time it can't join, and before then it can't be missed.

Who may do what:
- An attempt to sign up is always refused, with "You need an invitation to join." if its fields are valid, and no call uses Stet's functions for signing up. That only staff can invite is only tested.
- Only staff change the menu, make drinks or say who is at the bar. Someone who has been taken off the bar only comes back by taking a drink.
- A drink is only added by its customer, by their booking joining, or by staff as a remake. Only its customer makes or moves a booking. Only they or staff cancel either.
- Someone who has canceled 500 of their own drinks in the last day can't order or book. Counting those drinks is only tested.

## Proved for particular calls
Ordering and making:
- An order or a booking has as many drinks as were asked for. That they're the right drinks, with the right notes, is only tested.
- Neither can take its customer over 50 drinks waiting or booked. Counting the booked ones is only tested.
- Neither goes through for a request that has already been saved. That the page makes a new request just when the tray is touched is only tested.
- People can cancel their own waiting drinks, and a cancellation removes just the drinks that it names.
- A barista with free hands is given a drink if any is waiting. A drink that's being made can be finished, which moves nobody in the queue.
- "Make again" is accepted for just the drinks that were finished less than 15 minutes ago and haven't been replaced, unless their customer is disabled.
- It adds one drink to the queue, and that drink's order no longer counts as picked up. No other drink counts as older or newer than it did, and the line is as it would be after an order.
- The remake waits for just those who are then ahead of its customer in the line, and stops waiting for each once they've had a turn or canceled all that they had waiting. After its customer's own turn, it waits for everyone who was left waiting. That this puts it before all who ordered later is only tested.

Booking:
- A booking is made for, or moved to, the time that was asked for, which is in the next seven days.
- A booking doesn't change the queue until it joins. Its drinks then count as the newest, and the turns are as they would be after an order.
- Whenever the server looks at the bookings, each one whose time has come joins or is missed. That it looks each minute, and how early a booking joins, are only tested.
- Canceling a booking leaves the queue alone, and is refused once it has joined.

People who leave:
- Disabling someone, or making them a member, takes them and nobody else off the bar.
- Disabling someone leaves them no drink waiting and no booking to come. Everyone else's drinks and bookings, and their places in the line, are unchanged.
- Baristas will then be given everyone else's drinks in the same order as before, remakes included, if nobody orders or cancels. This needs every remake that the turns remember to be still waiting. That's proved of a new server and after every change, but isn't checked on data that another release saved.
- Enabling someone, any other change of role, or a refusal changes neither the bar nor the queue. No other call disables anyone or sets a role, apart from an invitation.

What people are sent:
- The queue has each waiting drink exactly once, in the order that baristas will get them if nobody orders or cancels. The number of drinks ahead of your last one is exact, on the same terms.
- Each round is dealt one drink for each customer who has any left.
- An order has an estimate just while one of its drinks or remakes is still to come. Its minutes are only tested.
- Your lists of orders and bookings have only your own.
- Your booked order is listed until at least 15 minutes after its time, unless you've picked it up, dismissed it or canceled it all.
- A past order lists each of its drinks once, with that drink's note. A remake doesn't add a drink to an order, past or current.
- The list under Bar has just the drinks that were finished less than 15 minutes ago and haven't been replaced.
- The queue and your quote give away nothing of other people's notes, and the queue nothing of a booking that hasn't joined.

Apart from a past order's drinks and notes, **what each entry says is only tested.** That includes the drink, customer and note on the barista's screen, the drinks on your order's card, and whether each is shown as ready.

## Splitting an order is only partly proved
The rule is that splitting an order gains nothing. The proof compares two bars. At one a customer orders a whole tray, and at the other they hold drinks back, cancel some or order them again. Both bars see the same remakes, the same orders and cancellations from everyone else, and the same pauses and presses of "Take the next drink". Until the whole tray has been started, splitting has never had more of that customer's drinks started, counting their remakes.

That counts drinks, and not minutes or which drink comes first, and it says nothing of their later orders. It leaves out these cases:
- **Splitting changes when the barista pauses, or how many drinks are made before a break.** A split order can then gain a place, even with one barista. NOTES.md counts that as luck.
- **Someone else cancels a drink that would have been started beside the whole tray.** A split order can then gain a place, which also counts as luck.
- **Two baristas share the minutes differently.** A split order can then be complete sooner by the clock, which also counts as luck.
- **Someone else's remake becomes first in line in place of the tray's drink,** or goes ahead of the line to pass the tray, or does so before the line has reached the tray. That's only tested, on generated days that begin with the tray, which show no gain.
- **The splitter's own remake goes ahead of the line.** It can then be sooner than it would have been beside the whole tray, which also counts as luck.

The proof uses a plain definition of the queue. Each of today's calls that changes the queue is proved to follow it, and a new one needs such a claim too. The server only records a pause when the next order or remake comes, and it's only tested that this delay makes no difference.

## Checked as the server runs
- At each change, that only staff set someone else's name.
- At each change, that the counts of orders and remakes never fall, and that each drink's id comes from one of those. The ids are also checked on rows that another release saved. The proofs of where a new drink goes, and of the limit of 50, rest on them.
- On input, the lengths of names and notes, and a drink's minutes.

## Only tested
The rest is only tested, by `stet test`. Besides what's named above, that includes:
- That a proper order, booking or move is accepted, and that a pause is timed from the last drink that was finished. Generated days with pauses, restarts, bookings, remakes, cancellations and disabled customers run on both the real server and a plain model, and others compare a split tray with a whole one.
- The minutes in quotes, the allowance for the rush, and which bookings join when and in what order. Each is compared with a plain calculation on generated trays or bars. That calculation shares its reasoning with the code on the exact minute at which a later booking delays an earlier one, so whole mornings of bookings are also played out, to see when each is ready.
- That none of your other orders or bookings is left off your lists, when a card goes, the order of the list under Bar, "Order again", the menu, accounts and the page.
- That a disabled customer's drinks and bookings count as canceled by the bar, and that estimates use just the baristas who are at it.
- That no other call gives away a note or a booking, and that only staff see everyone's bookings, the drinks that were just finished or someone's email address.
- People acting at once, screens that are out of date, lost replies, pressing again after an outage, crashes and restarts.
