# Reviews
Of the bugs below, only bug 4 is still open. Bugs 2 and 3 are fixed, and NOTES.md now counts bug 1 as luck.

## 2027-01-08, at 3e31114
Two bugs, both seen in scenes that run the real server and page. Each case starts at 9:00, with no orders and the usual menu. Sam is the only barista.

### Bugs
**1. Splitting an order gains a place when the barista pauses.** Sam starts no drink from 9:06 to 9:15, and otherwise takes each as soon as he can. Bo orders an espresso at 9:04, and Cy a mocha at 9:11. Nobody cancels.

| Ann orders | Made before the break | The queue at 9:15 | Ann's estimate | Cy's |
|-|-|-|-|-|
| three lattes at 9:00 | Ann, Ann | Bo, Cy, Ann | 8 min | 5 min |
| one at 9:00, and two just after Bo's is started | Ann, Bo, Ann | Ann, Cy | 3 min | 7 min |

- The right answer: splitting doesn't put her last latte ahead of Cy's mocha. SPEC.md says that "splitting an order gains nothing". NOTES.md only excuses someone else's cancellation and baristas sharing the minutes, and there's neither here.
- What it did: her last latte is the fourth drink in place of the fifth, and five minutes sooner. Cy waits two minutes longer.
- It also happens if Sam takes drinks at just the same times, every five minutes from 9:00. Bo orders two pour-overs at 9:00, just after Ann, and Cy a mocha at 9:19. If Ann orders three espressos at 9:00, the drinks go Ann, Bo, Ann, Bo, Cy, Ann, and hers are done at 9:26. If she orders one at 9:00 and two at 9:11, they go Ann, Bo, Bo, Ann, Ann, Cy, and hers are done at 9:21.
- It's rare, and hard to do on purpose. A plain model of the queue gained a place in about 1 of 6,000 random small days with one break, and in none of 3 million with no break.

**2. After an outage, a new order is dropped and called saved.** Ann orders a latte, and the server's replies are lost for 45 seconds (`:lost_reply(100)`). The order is saved, and the page says "This may or may not have been saved. Please check." Once she's back online she empties her tray. Sam makes the latte, and she presses "Picked up". Three hours later, in the same tab, she adds a latte and presses "Order 1 drink".

- The right answer: a latte is waiting. It's a new tray, and the first order is over.
- What it did: nothing is ordered, her tray is emptied, and the page says "That was the same as your earlier try, so it's been saved only once." It's the same after ten minutes. Filling the tray and ordering once more works.

### For the owner to decide
NOTES.md or README.md allows each of these, but they could hurt someone. I tried each.
- **A tray's second drink can wait without limit.** Ann orders two lattes, and a newcomer orders one every three minutes. At 10:00 her second hasn't been started, and her card still says 6 min, as it did at 9:00.
- **A remake waits behind people who order after the press.** Five customers who ordered after "Make again" all went ahead of Ann's spilled latte. They weren't "already waiting" when she had her turn, so SPEC.md's rule doesn't need that. This is NOTES.md's first open question.
- **A mistaken "Make again" can't be undone.** It's one click, with no question. If Sam then cancels the remake, Ann is told "Sorry, the bar had to cancel this" about a latte that she has picked up, and History says that it wasn't made. This is the second open question.
- **Your later booking can make your earlier one late.** Ann books an espresso for 10:00, and twenty lattes for 10:30. Nobody else orders. The lattes join first, so the espresso isn't started until 10:30.
- **A booking that's made early can vanish before its time.** Ten people each book a latte for 9:50. All join at 9:20, and Ann's is done at 9:23. By 9:39 it's in neither her orders nor her bookings, though she hasn't picked it up.
- **Splitting can also gain by what NOTES.md calls luck:** a minute with two baristas, or a place if someone else cancels. I ran the tests that show both.
- **A second account is a second turn.** Only staff can invite, but sam+2@ is accepted beside sam@.

### What else I tried, and found right
- On the built server: 308 accounts, 300 bookings for one minute and 14,000 waiting drinks. The queue took 85 ms, and a booking 50 ms. Six baristas at once took 900 drinks and had 206 made again, none twice. The queue was the same after `kill -9`.
- A booking joined on the real minute. A second server on the same data, and a log that was cut short, were both refused.
- Staff's calls from visitors and members, extreme ids, quantities and times, very large requests, and notes with emoji, markup and control characters.
- Inviting an address that's taken or outranks you, an invitee who's disabled, promoted or deleted, and another person signing in over a tray with a note.
- Double presses, leaving or reloading during an order, bad minutes on the menu, restarts on either side of a booking's 30 minutes, and booking across a change of clocks.
- The longest names and notes, on a desktop and a phone. On a desktop, very long words push "Make again" out of view, off the side of its table.

## 2027-01-08, at e5c3254
A second look, mostly at the built server in real Chromium, with a keyboard, a slow network and upgrades. It found two more bugs, both in the page, and none in the queue. Each case starts with no orders and the usual menu.

### Bugs
**3. A note that runs past 80 characters in an input method makes the page panic, and a reload then breaks the tray.** An input method, as for Japanese or Chinese, holds a word in the field until it's confirmed, and Chromium only cuts it to the limit then. Ann adds a latte, and types this note of 78 characters: `Oat milk please extra hot and please use a clean jug because I am allergic to `. She then composes `nuts`, a letter at a time. I sent that by Chromium's `Input.imeSetComposition`, and had no real phone to try.

- The right answer: the note stops at 80 characters, or she's told that it's too long, and she can still order. NOTES.md says that a tray stays in its tab, and so it should after a reload.
- What it did: at the 81st character the page says "Something went wrong.", and its console has "where clause is false".
- If she then presses "Order 1 drink", the field was showing "allergic to nuts", but the order says "allergic to nu".
- If she reloads instead, with the word still unconfirmed, the whole tray is gone from the screen, with its Order and Book buttons. Adding a drink, changing screens and reloading again don't bring it back, so she can't order in that tab. Signing out does, and loses the tray.
- The message also comes for a note that ends up within the limit: 72 kana, and then `なっつはぬいてください` converted to `ナッツ抜きで`.

**4. A double click on "Order again" doubles the tray.** Ann has a past order of twelve lattes, and an empty tray. Under History she double-clicks "Order again", with 120 ms between the clicks, on a network that takes 150 ms to answer.

- The right answer: twelve lattes on her tray, as she gets when the network takes 40 ms. NOTES.md says that "Order again" copies the order's drinks.
- What it did: her tray has 24. So it does if the network takes two seconds and she presses again after one, and in a scene with `tab.double_click("Order again")`.
- It's minor, since the button then says "Order 24 drinks", and nothing is ordered until she presses it.

**Bug 2 also happens at the bar.** The replies to Sam's "Take the next drink" are lost for 45 seconds. Once he's back online he finishes that drink, and presses "Take the next drink" again. He's given nothing, though two are waiting, and the page says that it was "saved only once".

### For the owner to decide
NOTES.md allows each of these, or doesn't say. I tried each.
- **Someone else's later booking can make yours half an hour late, at an idle bar.** Ann books twelve lattes for 10:30, and then Bo books twelve for 11:00. Nobody else orders, and Sam is free from 9:00. Bo's first is started at 9:48 and Ann's at 9:51. His are done at 10:57, and hers at 11:00. There was time to make both as booked. The first review's case had just one customer.
- **A barista who takes over a drink can't see its note.** Sam starts Ann's mocha, with "No nuts", and leaves. Tia's screen has "ann's Mocha" and "Mark done", but not the note. She can only read it once she has marked it done, which tells Ann that it's ready.
- **A long note is cut with no warning.** Ann enters, all at once as in a paste, "Oat milk, extra hot, one sugar, no cream, in my own blue mug please. Allergy: no hazelnut syrup". The field keeps it as far as "Allergy: no". The tray never mentions the limit.
- **Enter in a note orders the tray.** That's so even if she meant to go on to the next note, or to "Book for later". A note can't be changed afterward.
- **It's easy to miss that the bar has canceled your order.** Ann's booking joins, and staff cancel its drinks. Her hidden tab's title just goes back to "Fair Coffee", and 17 minutes later Order says nothing of it. A booking that's canceled before it joins is shown for a day.

### What else I tried, and found right
- Upgrading data from two earlier commits, baaaff4 and 2bc6747, with drinks waiting and in hand, and with old tabs still open. The queue was the same, and a tray kept its note.
- README.md's gap for splitting beside someone else's remake. A plain model of a three-drink tray, over every run of up to seven steps with two other customers, showed no gain.
- Two admins demoting each other at once, 150 times, which always left one. A barista demoted with Bar open, an invitation sent again, and ADMIN_EMAIL naming a member or an invitee.
- Plain HTTP at a local name, and Back after signing out.
- A wall screen and a hidden tab through a ten-minute outage, and estimates and "Ready" running out with nobody pressing anything.
- Working the bar with the space bar, the second page of "Just finished" as its rows go, changing a tray's count while it's being ordered, and years such as 27 and 275760 in a booking.
- Names in emoji, Arabic and punctuation, and 800 bookings from 400 people at staggered times.
