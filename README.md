# Fair Coffee

A queue for a workplace coffee bar. Drinks are made in rounds, one for each customer, so one meeting's twelve lattes don't hold up a single espresso.

Customers fill a tray, see how many drinks are ahead of their last one and when it should be ready, and can repeat a past order. Baristas press one button to take the next drink and another when it's done, and keep the menu. Anyone who is signed in can watch the whole queue. NOTES.md has the rules, and the open questions.

    ADMIN_EMAIL=you@example.com ADMIN_PASSWORD=… stet run --watch    # needs Node 22.15 or later

Open http://127.0.0.1:8081, sign in as that admin, and fill the menu, which offers the usual drinks as a start. Others join with a mailed code, which `stet run` prints. To make someone a barista, give them the staff role under People. Admins can demote or disable each other.

## What's proved and what's tested
`stet prove` shows that, whichever call is made:
- Two baristas never take the same drink, and a drink that's been started is never canceled or put back.
- A saved drink keeps its name, minutes and customer, and is never removed.
- Only staff change the menu or make drinks. People order only for themselves, and a drink is canceled only by its customer or by staff.
- Only the drink that's next can be started, and every waiting drink is considered for that. Each turn is counted, and the turns never start over while a drink is waiting or being made.

It also shows that, in the way that the next drink is chosen:
- While someone is left waiting, nobody gets two turns, whatever is ordered or canceled meanwhile.
- Someone who is already waiting can't change what's next by adding a drink to the end of the list. That a new order goes at the end is only tested.

And a saved note can only be opened for its customer or for staff.

The rest is only tested, by `stet test`. That includes:
- That spreading an order over time, or canceling and ordering again, makes none of its drinks sooner, and that the rounds on screen are the order in which drinks are made. These are tried on generated queues.
- That a proper call is accepted, that newcomers go in the order that they came, and the two-minute pause before the turns start over.
- The counts, the estimates, who is shown what, and the page.
- People acting at once, screens that are out of date, lost replies, crashes and restarts.

## Reading the code
Start with src/fairness.stet, which decides whose turn it is. src/state.stet has the saved data, src/queue_rules.stet the rules that each change has to keep, and src/forecast.stet the estimates. The screens are in site/src/. After changing a saved type, run `stet accept`.

The page uses Stet's look, data tables, dialogs, icons, avatars and relative times. It leaves out toasts, since "Ready" has to stay until it's seen; shortcuts, since the barista's one button keeps the focus; and menus, since every action fits in view. People is still the starter's list.

## Putting it online
Stet's pages are experimental, and `stet doc KNOWN.pages` lists their known bugs.

For a hosting service, run `stet release --verify --target x86_64-linux-gnu` and then `stet deploy docker`, which adds a Dockerfile and out/backup. Ship everything in out/, and give it these settings. `stet doc DEPLOY BACKUPS` has the rest.
- HOST=0.0.0.0 serves other machines, and PORT is 8080 by default. HOSTS lists the names that people call it by, separated by commas, such as notes.example.com or a router's nas.lan or nas.fritz.box. The server refuses any other, apart from an address or a local name such as localhost.
- STET_BEHIND_PROXY=https says that a proxy in front of it handles TLS. With no proxy, as on a local network, set it to `none`. Passwords and cookies then travel unencrypted.
- DATA is the folder that it saves in, which has to be on a disk that lasts. After the first start, set DATA_THERE=1, so that it won't start empty if that disk is missing. Back it up with `out/backup --from FOLDER --to NEW_FOLDER`, and never with cp.
- ADMIN_EMAIL and ADMIN_PASSWORD add an admin. Use an address that's yours, since its mail can reset the password. If no admin can sign in, a new address adds another.
- SMTP is the mail relay's HOST:PORT, and SMTP_LOGIN is user:password@HOST if it needs a login. MAIL_FROM is the sender's address, and SITE_URL is where a mail's links lead.
