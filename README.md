# Fair Coffee

Fair Coffee is the queue for a workplace coffee bar. Drinks are made in rounds, one for each customer, so one meeting's twelve lattes don't hold up a single espresso.

Customers fill a tray, and see how many drinks are ahead of their last one and when it should be ready. They can repeat a past order, or book a tray for a meeting, and a booking joins the queue by itself when it needs to. Baristas keep the menu, and press one button to take the next drink and another when it's done. If a drink is spilled or wrong, they can have it made again. NOTES.md has the rules.

## Try it
You need Stet, and Node 22.15 or later. Run this in the project's folder, and wait until it prints `ready 8080`.

    ADMIN_EMAIL=admin@example.com ADMIN_PASSWORD=twelve-hot-lattes stet run

1. Open http://127.0.0.1:8080, and sign in with that address and password.
2. Under Menu, press "Start with the usual drinks".
3. Under People, invite Bo at bo@example.com. No mail is sent, and the terminal prints his link instead, on a line with `/reset#` in it.
4. Open that link, without its quotes, in a private window. Choose the password `one-quick-espresso`, and sign in there as Bo.
5. In the admin's window, go to Order, press Latte twelve times, and press "Order 12 drinks".
6. In Bo's window, press Espresso and then "Order 1 drink". His card says "1 drink ahead of yours".
7. Open Queue. Round 1 has one latte and Bo's espresso, and the other eleven lattes follow in rounds 2–12.
8. In the admin's window, go to Bar, and press "Take the next drink" and then "Done". Do that once more, and Bo's espresso is ready.

The server saves in data/, so stop it and delete that folder to start over. To make someone a barista, give them the staff role under People. Admins can demote or disable each other.

**A customer is an account, so invite each person once.** Each account gets its own turn and its own limits, and the app doesn't guess which addresses belong together. Accounts that people opened by themselves, before invitations were needed, still work.

## What's proved and what's tested
`stet prove` shows these things about what the server saves and sends:
- Nobody gets a second turn while someone is left waiting. That doesn't limit the wait, since newcomers can keep going first.
- Two baristas never take the same drink, and a drink that's been started is never canceled.
- The queue lists the drinks in the order that they'll be made, and the number ahead of your last one is exact, if nobody orders or cancels.
- A booking joins at most once, whole and with no priority, and a finished drink gets at most one replacement.
- Disabling someone leaves everyone else's drinks in the same order.
- Nobody can sign up, only staff make drinks or change the menu, and a saved note can only be opened for its customer or for staff.

**That splitting an order gains nothing is only partly proved.** The proof counts drinks and not minutes. It leaves out the four kinds of luck in NOTES.md, by which a split order can come out ahead, and some cases where another customer's remake goes early, which are only tested.

The rest is only tested, by `stet test`. That includes the minutes in quotes and estimates, how early a booking joins, whether an order has the right drinks and notes, what the screens show, and what happens after an outage or a crash. [PROOFS.md](PROOFS.md) has the full account, with what each proof assumes and leaves out.

## Known limits
- A double click on "Order again" doubles the tray.
- Pressing Enter in a note orders the tray.
- A barista can't read the note on a drink that a colleague is making.
- "Make again" can't be undone. Canceling the remake shows the drink as canceled.
- When the bar cancels an ordinary order, its customer is shown that for only 15 minutes.

### Where bookings still fall short
A booking joins early enough to allow for any later one that would delay it. Once it has joined, it takes its turn like any order, so these can still happen.
- **It's late because of something that it couldn't know of:** a rush of orders, a booking that's made or moved after it has joined, or a barista who is slow or away. A later tray can then be woven in with the rest of it.
- **It's late at a crowded bar.** Whether a later booking would delay it is judged as if nothing else were waiting. Several bookings close together can still delay each other, and none joins over two hours early, however much there is to make.
- **It's a few minutes late,** because the barista had just started someone else's slow drink.
- **It's much earlier than it had to be.** Twelve lattes for 10:30 are ready at about 10:00 if there are twelve more for 11:00, and at about 9:25 if there's a third tray for 11:30.

## Reading the code
The server is in src/, and the screens are in site/src/. Start with src/fairness.stet, which decides whose turn it is.

| For | Read, in src/ |
|-|-|
| The saved data, the questions asked of it, and the rules that each change keeps | state.stet, lookups/ and rules.stet |
| Ordering | orders.stet, which uses trays.stet, sent_trays.stet and new_orders.stet |
| Estimates and quotes | forecast.stet, trial_queue.stet and rush.stet |
| Bookings, when one joins, and which later ones it allows for | bookings.stet, schedule.stet and clashes.stet |
| Making a drink, and making it again | bar.stet and remakes.stet |
| The plain definition of the queue, and the two rules of fairness | queue_spec.stet, turn_taking.stet and splitting.stet |
| What the tests share | helpers.tests and counter.tests |

The page uses Stet's look, data tables, dialogs, icons, avatars and relative times. It leaves out toasts, since "Ready" has to stay until it's seen; shortcuts, since the barista's one button keeps the focus; and menus, since every action fits in view. A booking is canceled in an alert dialog, since `dialog.confirm` would close when the booking joined, and not say so. A customer's own bookings are a short list, and not a data table. People is still the starter's list.

## Putting it online
Stet's pages are experimental, and `stet doc KNOWN.pages` lists their known bugs.

For a hosting service, run `stet release --verify --target x86_64-linux-gnu` and then `stet deploy docker`, which adds a Dockerfile and out/backup. Ship everything in out/, and give it these settings. `stet doc DEPLOY BACKUPS` has the rest.
- HOST=0.0.0.0 serves other machines, and PORT is 8080 by default. HOSTS lists the names that people call it by, separated by commas, such as notes.example.com or a router's nas.lan or nas.fritz.box. The server refuses any other, apart from an address or a local name such as localhost.
- STET_BEHIND_PROXY=https says that a proxy in front of it handles TLS. With no proxy, as on a local network, set it to `none`. Passwords and cookies then travel unencrypted.
- DATA is the folder that it saves in, which has to be on a disk that lasts. After the first start, set DATA_THERE=1, so that it won't start empty if that disk is missing. Back it up with `out/backup --from FOLDER --to NEW_FOLDER`, and never with cp.
- Bookings only join while the server is running, so don't let the host put it to sleep. An earlier release may not start on data that this one has saved, so take a backup before you upgrade. A remake that's already waiting when you do keeps the place that it had, behind any newcomers.
- ADMIN_EMAIL and ADMIN_PASSWORD add an admin. Use an address that's yours, since its mail can reset the password. If no admin can sign in, a new address adds another.
- SMTP is the mail relay's HOST:PORT, and SMTP_LOGIN is user:password@HOST if it needs a login. MAIL_FROM is the sender's address, and SITE_URL is where a mail's links lead. Without these, nobody can be invited.
