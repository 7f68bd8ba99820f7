# Reviews

## 2027-01-08, at 3e31114
Two bugs, both seen in scenes that run the real server and page. Each case starts at 9:00, with no orders and the usual menu. Sam is the only barista.

### Bugs
**1. Splitting an order gains a place when the barista pauses.** Sam starts no drink from 9:06 to 9:15, and otherwise takes each as soon as he can. Bo orders an espresso at 9:04, and Cy a mocha at 9:11. Nobody cancels.

| Ann orders | Made before the break | The queue at 9:15 | Ann's estimate | Cy's |
|-|-|-|-|-|
| three lattes at 9:00 | Ann, Ann | Bo, Cy, Ann | 8 min | 5 min |
| one at 9:00, and two just after Bo's is started | Ann, Bo, Ann | Ann, Cy | 3 min | 7 min |

- The right answer: splitting doesn't put her last latte ahead of Cy's mocha. SPEC.md says that "splitting an order gains nothing". NOTES.md only excuses someone else's cancellation and baristas sharing the minutes, and there's neither here.
- What it did: her last latte is the fourth drink in place of the fifth, and five minutes sooner. Cy waits two minutes longer.
- It also happens if Sam takes drinks at just the same times, every five minutes from 9:00. Bo orders two pour-overs at 9:00, just after Ann, and Cy a mocha at 9:19. If Ann orders three espressos at 9:00, the drinks go Ann, Bo, Ann, Bo, Cy, Ann, and hers are done at 9:26. If she orders one at 9:00 and two at 9:11, they go Ann, Bo, Bo, Ann, Ann, Cy, and hers are done at 9:21.
- It's rare, and hard to do on purpose. A plain model of the queue gained a place in about 1 of 6,000 random small days with one break, and in none of 3 million with no break.

**2. After an outage, a new order is dropped and called saved.** Ann orders a latte, and the server's replies are lost for 45 seconds (`:lost_reply(100)`). The order is saved, and the page says "This may or may not have been saved. Please check." Once she's back online she empties her tray. Sam makes the latte, and she presses "Picked up". Three hours later, in the same tab, she adds a latte and presses "Order 1 drink".

- The right answer: a latte is waiting. It's a new tray, and the first order is over.
- What it did: nothing is ordered, her tray is emptied, and the page says "That was the same as your earlier try, so it's been saved only once." It's the same after ten minutes. Filling the tray and ordering once more works.

### For the owner to decide
NOTES.md or README.md allows each of these, but they could hurt someone. I tried each.
- **A tray's second drink can wait without limit.** Ann orders two lattes, and a newcomer orders one every three minutes. At 10:00 her second hasn't been started, and her card still says 6 min, as it did at 9:00.
- **A remake waits behind people who order after the press.** Five customers who ordered after "Make again" all went ahead of Ann's spilled latte. They weren't "already waiting" when she had her turn, so SPEC.md's rule doesn't need that. This is NOTES.md's first open question.
- **A mistaken "Make again" can't be undone.** It's one click, with no question. If Sam then cancels the remake, Ann is told "Sorry, the bar had to cancel this" about a latte that she has picked up, and History says that it wasn't made. This is the second open question.
- **Your later booking can make your earlier one late.** Ann books an espresso for 10:00, and twenty lattes for 10:30. Nobody else orders. The lattes join first, so the espresso isn't started until 10:30.
- **A booking that's made early can vanish before its time.** Ten people each book a latte for 9:50. All join at 9:20, and Ann's is done at 9:23. By 9:39 it's in neither her orders nor her bookings, though she hasn't picked it up.
- **Splitting can also gain by what NOTES.md calls luck:** a minute with two baristas, or a place if someone else cancels. I ran the tests that show both.
- **A second account is a second turn.** Only staff can invite, but sam+2@ is accepted beside sam@.

### What else I tried, and found right
- On the built server: 308 accounts, 300 bookings for one minute and 14,000 waiting drinks. The queue took 85 ms, and a booking 50 ms. Six baristas at once took 900 drinks and had 206 made again, none twice. The queue was the same after `kill -9`.
- A booking joined on the real minute. A second server on the same data, and a log that was cut short, were both refused.
- Staff's calls from visitors and members, extreme ids, quantities and times, very large requests, and notes with emoji, markup and control characters.
- Inviting an address that's taken or outranks you, an invitee who's disabled, promoted or deleted, and another person signing in over a tray with a note.
- Double presses, leaving or reloading during an order, bad minutes on the menu, restarts on either side of a booking's 30 minutes, and booking across a change of clocks.
- The longest names and notes, on a desktop and a phone. On a desktop, very long words push "Make again" out of view, off the side of its table.
