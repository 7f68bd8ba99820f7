# Fair Coffee

A queue for a workplace coffee bar. Drinks are made in rounds, one for each customer, so one meeting's twelve lattes don't hold up a single espresso.

Customers fill a tray, see how many drinks are ahead of their last one and when it should be ready, and can repeat a past order. They can also book a tray for a meeting's time, and it joins the queue by itself when it needs to. Baristas press one button to take the next drink and another when it's done, and keep the menu. If a drink is spilled or wrong, they can have it made again in the 15 minutes after it was finished. Anyone who is signed in can watch the whole queue. NOTES.md has the rules, and the open questions.

    ADMIN_EMAIL=you@example.com ADMIN_PASSWORD=… stet run --watch    # needs Node 22.15 or later

Open http://127.0.0.1:8081, sign in as that admin, and fill the menu, which offers the usual drinks as a start. Everyone else needs an invitation, which staff send under People. It's a mailed link for choosing a password, and `stet run` prints it. To make someone a barista, give them the staff role there. Admins can demote or disable each other.

**A customer is an account, so invite each person once.** Each account gets its own turn and its own limits, and the app doesn't guess which addresses belong together. Accounts that people opened by themselves, before invitations were needed, still work.

## What's proved and what's tested
`stet prove` shows that, whichever call is made:
- Asking to join is always refused, and no other call uses Stet's functions for signing up. That only staff can invite is only tested.
- While someone is left waiting, nobody gets two turns, whatever is ordered or canceled meanwhile.
- Only the next drink can be started. That's the oldest of those whose customers have no turn remembered, or else the oldest of whoever's turn was longest ago. Each turn is counted, and a pause never changes which drink is next.
- A new drink counts as later than every saved one, except that a remake counts as earlier than every drink that was ordered.
- Two baristas never take the same drink, and a drink that's been started is never canceled or put back.
- A saved drink keeps its name, minutes and customer, and is never removed.
- Only staff change the menu, make drinks or say who is at the bar. People order only for themselves, though any call that looks at bookings can bring in one that its customer made, and staff can add a remake. A drink is canceled only by its customer or by staff.
- Someone who has been taken off the bar only comes back by taking a drink.
- No drink or booking is added for someone who is found to have canceled 500 of their own in the last day, apart from remakes and the drinks of a booking that joins. Counting those is only tested, against a plain count of generated rows.
- A note is written only by its drink's customer, or copied from their booking or from the drink that it replaces. It's never changed, and can only be opened for them or for staff.
- A booking keeps its customer and its drinks, and is never removed. Only its customer makes or moves it, and only they or staff cancel it. Once it has joined, been canceled or been missed, it never changes.
- A booking becomes at most one order, which is placed at that moment and has each of its drinks as booked, with its note. That's never over two hours early. From 30 minutes after its time it can't join, and before then it can't be missed.
- A drink gets at most one replacement. Only staff can add it, and only less than 15 minutes after that drink was finished.
- A replacement has the same order, customer, name, minutes and note as the drink that it replaces, or has no note if that had none.

And of particular calls, that:
- Disabling someone, or making them a member, takes them and nobody else off the bar. Any other change of role, enabling someone, or a refusal changes neither the bar nor the queue. No other call disables anyone or sets a role, apart from an invitation.
- Disabling someone leaves them no drink waiting. Everyone else's are still waiting, as they were asked for, and the turns are unchanged. They have no booking left to join, and nobody else's is touched.
- An order adds as many drinks as were asked for, and leaves its customer with at most 50 waiting or found to be booked. A cancellation removes just the drinks that it names. Finishing a drink moves nobody.
- A booking has the time and the number of drinks that were asked for, and that time is in the next seven days, as it is after a move. It's only accepted if it fits within the 50. Counting someone's booked drinks is only tested.
- After a look, no booking whose time has come is still waiting to join. That a look is made each minute, and how long before its time a booking joins, are only tested.
- Booking, moving and looking leave the queue unchanged unless a booking joins. If one does, its drinks count as asked for after all that were waiting, and the turns are as they would be after an order. Canceling a booking leaves the queue alone, and never succeeds once it has joined.
- The list under Bar has just the drinks that were finished less than 15 minutes ago and haven't been replaced. "Make again" is accepted for just those, unless their customer is disabled. The list's order, what each row shows, and that it's just for staff are only tested.
- "Make again" adds one drink to the queue, and its order no longer counts as picked up. The other drinks still count as asked for in the same order, and the turns are as they would be after an order.
- A barista with free hands is given a drink if any is waiting, a drink that's being made can be finished, and people can cancel their own waiting drinks.
- The queue's rounds have each waiting drink exactly once, in the order that baristas will get them if nobody orders or cancels. As they're dealt, each round has one drink for each customer who has any left.
- The number of drinks ahead of your last one is exact, on the same terms. An order has an estimate just while one of its drinks or remakes is still to come.
- The numbers of your current and past orders are those of orders that you placed. A past order lists each drink that's saved under its number once, with the note that's saved for that drink, and doesn't list remakes. A current order has as many drinks as that, however many were made again. That those are what you asked for, which drinks a current order lists, that each shows what became of its last remake, and "Order again" are only tested.
- Someone else's note makes no difference to the queue or the quote that a customer is sent, and no booking makes a difference to the queue. A customer's list of bookings has only their own. That the list of everyone's is just for staff is only tested.

**Splitting an order** is proved to make none of its drinks sooner, however its customer holds drinks back, cancels some or orders them again. The proof compares two bars that see the same presses and pauses, and the same orders and cancellations from everyone else. Both see the same remakes. It stops in these places:
- It leaves out a case in which a split order can get ahead: someone else cancels a drink that would have been started beside the whole tray. NOTES.md counts that as luck, and a test shows it.
- It leaves out someone else's remake that takes the place of the whole tray's drink as the next. That's only tested, on generated days, which show no gain.
- It's about the tray's own drinks, and not later orders. It counts how many of the customer's drinks have been started, with their remakes, up to the size of the tray. "Sooner" counts presses, and not minutes. With two baristas a split order can be complete sooner by the clock, which also counts as luck.
- Its bars are a plain definition of the queue. Each of today's calls that orders, brings in a booking, adds a remake, cancels, takes or finishes is proved to do the same to the real one. A new call that changes the queue needs such a claim too. The server only records a pause when the next order or remake comes, and it's only tested that this delay makes no difference.

The proofs take the word of Stet's libraries for storing rows and for who is signed in, and say nothing of a call that panics. They end at what the server sends.

Only checked as the server runs:
- At each change, that only staff set someone else's name, that the numbers of orders and of remakes never fall, and that a cup's id comes from one of those. That last is also checked on rows that another release saved. The proofs of where a new drink goes, and of the limit of 50, rest on it.
- On input, the lengths of names and notes, and a drink's minutes.

The rest is only tested, by `stet test`. That includes:
- That a proper order is accepted and has the drinks and notes that were asked for, and that a pause is timed from the last drink that was finished. Generated days with pauses, restarts, bookings, remakes, cancellations and disabled customers run on both the real server and a plain model, and others compare a split tray with a whole one.
- The minutes in estimates and quotes, which are compared with a plain calculation on generated trays of mixed drinks.
- The allowance for the rush, and which bookings a look brings in and in what order. Generated bars are compared with a plain model of both.
- Which orders and bookings are listed, the menu, accounts and the page.
- That a disabled customer's drinks and bookings count as canceled by the bar, and that estimates use just the baristas who are at it.
- That no other call gives away a note or a booking, and that only staff can tell someone's email address.
- People acting at once, screens that are out of date, lost replies, crashes and restarts.

## Reading the code
Start with src/fairness.stet, which decides whose turn it is. src/state.stet has the saved data, src/queue_rules.stet the rules that each change has to keep, and src/forecast.stet the estimates. src/schedule.stet decides when a booking joins, and src/booking_rules.stet has the rules for those. src/remakes.stet makes a drink again, under the rules in src/remake_rules.stet. src/queue_spec.stet is the plain definition that the claims compare the server with, and src/turn_taking.stet and src/splitting.stet state the two rules of fairness. The screens are in site/src/. After changing a saved type, run `stet accept`.

The page uses Stet's look, data tables, dialogs, icons, avatars and relative times. It leaves out toasts, since "Ready" has to stay until it's seen; shortcuts, since the barista's one button keeps the focus; and menus, since every action fits in view. A booking is canceled in an alert dialog, since `dialog.confirm` would close when the booking joined, and not say so. A customer's own bookings are a short list, and not a data table. People is still the starter's list.

## Putting it online
Stet's pages are experimental, and `stet doc KNOWN.pages` lists their known bugs.

For a hosting service, run `stet release --verify --target x86_64-linux-gnu` and then `stet deploy docker`, which adds a Dockerfile and out/backup. Ship everything in out/, and give it these settings. `stet doc DEPLOY BACKUPS` has the rest.
- HOST=0.0.0.0 serves other machines, and PORT is 8080 by default. HOSTS lists the names that people call it by, separated by commas, such as notes.example.com or a router's nas.lan or nas.fritz.box. The server refuses any other, apart from an address or a local name such as localhost.
- STET_BEHIND_PROXY=https says that a proxy in front of it handles TLS. With no proxy, as on a local network, set it to `none`. Passwords and cookies then travel unencrypted.
- DATA is the folder that it saves in, which has to be on a disk that lasts. After the first start, set DATA_THERE=1, so that it won't start empty if that disk is missing. Back it up with `out/backup --from FOLDER --to NEW_FOLDER`, and never with cp.
- Bookings only join while the server is running, so don't let the host put it to sleep. A release from before remakes won't start on data that this one has saved, so take a backup before you upgrade.
- ADMIN_EMAIL and ADMIN_PASSWORD add an admin. Use an address that's yours, since its mail can reset the password. If no admin can sign in, a new address adds another.
- SMTP is the mail relay's HOST:PORT, and SMTP_LOGIN is user:password@HOST if it needs a login. MAIL_FROM is the sender's address, and SITE_URL is where a mail's links lead. Without these, nobody can be invited.
