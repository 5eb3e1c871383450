# Reviews

## 2027-01-08, at 8d50aff

I used the released page in Chromium, with real clicks and keys.

- **Against a separate model that tries every set:** 140 drawn books of 2 to 6 offers, with pins, part payments, monthly bills and lateness. The choice and the Statement agreed every time. So did 132 applied suggestions, each of which failed at one step less. Catching up after 1 to 800 days lost or repeated no money, and no row's amounts overlapped at four widths.
- **By hand:** the forms' limits, odd names and numbers, five browser languages, double clicks, Undo, two tabs, a full store, saved books cut short, and changing the lateness after catching up.
- **Size:** 20 varied offers with ten monthly bills took about 1 s or less to plan, and 2 to 5 s with the suggestions. 20 much alike, with twelve monthly bills and two part payments each, took 3 s and 125 s.

Below, the plan starts on Monday, March 1, 2027, with 6 free hours each weekday and a floor of $0.

### Bugs, worst first

**1. Lowering the lateness counts an unpaid part payment before the day that she gave for it.**

- Input: cash $200, lateness 14, a $1,000 bill on Mar 20, and a pinned job: 120 hours, Mar 1 to Apr 2, $3,000, 30 days' delay, with $900 on Mar 1. Catch up on Mar 16, mark the $900 "Not paid yet", and keep "Now expected" at Mar 30. The page says $800 short from Mar 20. Then set the lateness to 0.
- Right: the $900 still comes on Mar 30, and she's still $800 short. README.md says that such a payment counts "only from its new day", and so did the ticket "Mend: late fees, catching up, and clearing the example".
- Seen: the Statement has the $900 on Mar 16, and the summary says "Your cash never drops below your $0 floor." README.md does say that the card gets an earlier date, but not that the money can move there.

**2. A part payment of 1.500 is saved as 1.50 in a German browser.**

- Input: with the browser's language de-DE, and euros, edit an offer of 3000 and type `1.500` as a part payment's amount. Save.
- Right: €1,500, or a refusal. "Already paid", on the same form, refuses it with "That could be two numbers. Write 1500 or 1.5."
- Seen: it's saved, and the card says "Pays €1.50". French and English browsers save 1.50 too. The field also refuses `1500,50`, which "Already paid" takes, with a message that only gives the range.

**3. Catching up lists a payment on a day that the plan didn't expect it.** The amount is right.

- Input: lateness 7, and a pinned job: 90 hours, Mar 1 to Mar 26, $3,000, 30 days' delay, with $600 on Mar 10. Catch up on Mar 15, and set the lateness to 0. The Statement has the $600 on Mar 15. On Mar 16, press Catch up.
- Right: "$600 on Mar 15". README.md says that it's expected on the plan's first day, and that catching up goes by the expected days.
- Seen: "$600 on Mar 10", which is before the plan starts.

### For the owner to decide

**1. Should catching up ask about money that came sooner than expected?** Now it's counted twice, with no warning, if she types her real cash. With a lateness, any client who pays on the agreed day can cause this. Take cash $200, lateness 14, a $1,500 bill on Mar 20, and a pinned job: 60 hours, Mar 1 to Mar 26, $3,000, 30 days' delay, with $900 on Mar 1. The client pays on Mar 1. On Mar 8 the dialog doesn't mention the $900, and she types $1,100. The plan adds the $900 again on Mar 15 and says that she never drops below her floor, though she'll be $400 short from Mar 20. She has to know to edit the offer. A finished job's balance that came early is counted twice too.

**2. Should clearing the example pass over her pinned job?** On Mar 1, add and pin a job of 30 hours, Mar 1 to Mar 5, for $1,000 with 30 days' delay. Do the work, and clear the example on Mar 8. The plan starts on Mar 8, the job is "Promised, but won't fit", and its $1,000 is out of her cash. Catch up, where she can say that it's done, isn't offered until the next day.

**3. Should a promised job that runs over keep its payments in the forecast?** Catch up on Mar 8 with 2 hours left of a pinned job that was due on Mar 5. It's flagged as not fitting, and all that it's still to pay leaves the chart until she moves its deadline. Its card also gives the whole fee over the hours left, so a $1,000 job of 30 hours reads "2 h at $500/h".

**4. Should a job for $0 count as a payment?** A pinned favor with the form's usual 30 days' delay moves "all in by" from Mar 5 to Apr 4, and catching up says that it "becomes an unpaid invoice". A balance of $0 is left out in every other case.

**5. Should Remove check for another tab's change, as Save does?** From an outdated form it removes the changed offer without a word. Undo brings it back.

**6. Is 100 steps of Undo enough?** README.md gives no limit, but the oldest 2 of 102 changes couldn't be undone.

Two gaps that README.md names are as it says. Books edited by hand to repeat an id show both offers as taken. And if she's short anyway, a $9,000 fee that comes after the 180 days loses to $50 now, and its card says so.

## 2027-01-08, second review, at f646b3d

The code is the same as in the review above, and nothing from there is repeated. I used the released page in Chromium, and looked at the parts that it left out.

- **Against a separate model, while using the page:** 363 drawn steps of adding, removing, pinning, applying, changing hours and bills, Undo and catching up, with a second tab open. The choice, the lowest cash, the flags, the calendar, each declined offer's reason and the days of its preview agreed every time, and nothing panicked.
- **By hand:** four time zones, midnight, a clock that jumps, the Back button, catching up in two tabs, Ctrl+Z, a bill on the 31st, an older save, seven more browser languages, phones and short windows.
- **Size:** with 20 varied offers, 60 bills of 24 months and a calendar of two years, changing a day took half a second. Changes made during a long search left no backlog.

Below, the plan starts on Monday, March 1, 2027, with 6 free hours each weekday and a floor of $0, except on the example.

### Bugs, worst first

**1. Catching up drops a bill that she hasn't paid, and then says that she's safe.**

- Input: cash $200, rent of $1,500 on Mar 3, and a pinned job: 30 hours, Mar 1 to Mar 5, $1,000, 14 days' delay. The page says that she's $1,300 short, so she can't pay the rent. Catch up on Mar 8, and type her real cash, $200.
- Right: she can say that the rent is still owed, and is then $1,300 short until Mar 19 and $300 short after it. The dialog says "This supposes that bills and invoices were paid on time … If not, correct them below."
- Seen: there's nothing below to correct, and the rent is never named. The only hint is the suggested cash of -$1,300. Afterwards the rent is gone from Bills, and the summary says "Your cash never drops below your $0 floor." She has to know to move the bill first, or to enter it again. The ticket "Mend: late fees, catching up, and clearing the example" had this mended for invoices only.

**2. For up to five minutes after the clock jumps, "Catch up to today" goes to an earlier day.** I moved the browser's clock on, to stand for a laptop that slept with the page open. I didn't try a real sleep.

- Input: cash $200, a $650 invoice on Mar 10, and a $1,200 bill on Mar 20. Open the page on Mar 8, and move the clock to Mar 15. The invoice has been paid, so catch up and type $850.
- Right: the plan starts on Mar 15, and she's $350 short from Mar 20.
- Seen: it starts on Mar 8, though the dialog says only "today" and gives no date. The $650 is added again on Mar 10, and the page says that she never drops below her floor. Five minutes later it offers to catch up again, and suggests $1,500.

**3. When the page notices a new day, it silently wipes her answers in an open Catch up.**

- Input: cash $200, a $650 invoice on Mar 4, and an $800 bill on Mar 20. With the page open since Mar 8, move the clock as in bug 2. Press Catch up, mark the invoice "Not paid yet", type $200, and leave the dialog open until the page notices, which took five minutes. A dialog that's open over midnight is wiped too.
- Right: her answers stay, or she's told to give them again.
- Seen: the dialog stays open with no message, the mark is off, and the cash is $850. "Plan from today" then removes the invoice, and says that she's safe with money that hasn't come.

**4. A click straight from a field under Bills can apply a term that she never saw, or be lost.**

- Input: on the example, in a window of 1,280 by 900, type 7 as the days that clients pay late. Without Tab or Enter, click Apply beside Drinks campaign's "Payment by Apr 11", holding the button for an ordinary 120 ms.
- Right: the term that she pressed, or no change while she reads the new ones.
- Seen: the delay becomes 7 days, which is payment by Apr 4. Likewise, after typing a cash of 2000, "A deposit of $2,070" adds one of $2,170. These do get the offer in, but they aren't what she read. After typing the 7, a click on Magazine cover's Pin, "Add a bill" or "Statement" does nothing.

**5. A form's refusal can be out of sight.**

- Input: in a window of 1,366 by 650, edit an offer that has one part payment, make its hours 0, and press Enter.
- Right: she sees why it wasn't saved, as she does when she clicks Save.
- Seen: nothing seems to happen, since the message is below the dialog's edge. It's the same on a phone, with six part payments.

**6. A part payment refuses rupees as the page itself writes them.** This is the field of bug 2 in the review above.

- Input: with the browser's language en-IN, and INR, type `4,00,000` as the fee and `1,00,000` as a part payment.
- Right: both are saved. The fee's field takes that grouping, and the cards use it, as in "₹1,50,000.25".
- Seen: the part payment is refused with "Enter an amount above 0 and up to 100,000,000", which it is.

### For the owner to decide

**1. Should a stray click close Catch up?** A click outside it throws away her marks. The forms for offers and bills are guarded against that.
