# Reviews

## 2027-01-08, at 8d50aff

I used the released page in Chromium, with real clicks and keys.

- **Against a separate model that tries every set:** 140 drawn books of 2 to 6 offers, with pins, part payments, monthly bills and lateness. The choice and the Statement agreed every time. So did 132 applied suggestions, each of which failed at one step less. Catching up after 1 to 800 days lost or repeated no money, and no row's amounts overlapped at four widths.
- **By hand:** the forms' limits, odd names and numbers, five browser languages, double clicks, Undo, two tabs, a full store, saved books cut short, and changing the lateness after catching up.
- **Size:** 20 varied offers with ten monthly bills took about 1 s or less to plan, and 2 to 5 s with the suggestions. 20 much alike, with twelve monthly bills and two part payments each, took 3 s and 125 s.

Below, the plan starts on Monday, March 1, 2027, with 6 free hours each weekday and a floor of $0.

### Bugs, worst first

**1. Lowering the lateness counts an unpaid part payment before the day that she gave for it.**

- Input: cash $200, lateness 14, a $1,000 bill on Mar 20, and a pinned job: 120 hours, Mar 1 to Apr 2, $3,000, 30 days' delay, with $900 on Mar 1. Catch up on Mar 16, mark the $900 "Not paid yet", and keep "Now expected" at Mar 30. The page says $800 short from Mar 20. Then set the lateness to 0.
- Right: the $900 still comes on Mar 30, and she's still $800 short. README.md says that such a payment counts "only from its new day", and so did the ticket "Mend: late fees, catching up, and clearing the example".
- Seen: the Statement has the $900 on Mar 16, and the summary says "Your cash never drops below your $0 floor." README.md does say that the card gets an earlier date, but not that the money can move there.

**2. A part payment of 1.500 is saved as 1.50 in a German browser.**

- Input: with the browser's language de-DE, and euros, edit an offer of 3000 and type `1.500` as a part payment's amount. Save.
- Right: €1,500, or a refusal. "Already paid", on the same form, refuses it with "That could be two numbers. Write 1500 or 1.5."
- Seen: it's saved, and the card says "Pays €1.50". French and English browsers save 1.50 too. The field also refuses `1500,50`, which "Already paid" takes, with a message that only gives the range.

**3. Catching up lists a payment on a day that the plan didn't expect it.** The amount is right.

- Input: lateness 7, and a pinned job: 90 hours, Mar 1 to Mar 26, $3,000, 30 days' delay, with $600 on Mar 10. Catch up on Mar 15, and set the lateness to 0. The Statement has the $600 on Mar 15. On Mar 16, press Catch up.
- Right: "$600 on Mar 15". README.md says that it's expected on the plan's first day, and that catching up goes by the expected days.
- Seen: "$600 on Mar 10", which is before the plan starts.

### For the owner to decide

**1. Should catching up ask about money that came sooner than expected?** Now it's counted twice, with no warning, if she types her real cash. With a lateness, any client who pays on the agreed day can cause this. Take cash $200, lateness 14, a $1,500 bill on Mar 20, and a pinned job: 60 hours, Mar 1 to Mar 26, $3,000, 30 days' delay, with $900 on Mar 1. The client pays on Mar 1. On Mar 8 the dialog doesn't mention the $900, and she types $1,100. The plan adds the $900 again on Mar 15 and says that she never drops below her floor, though she'll be $400 short from Mar 20. She has to know to edit the offer. A finished job's balance that came early is counted twice too.

**2. Should clearing the example pass over her pinned job?** On Mar 1, add and pin a job of 30 hours, Mar 1 to Mar 5, for $1,000 with 30 days' delay. Do the work, and clear the example on Mar 8. The plan starts on Mar 8, the job is "Promised, but won't fit", and its $1,000 is out of her cash. Catch up, where she can say that it's done, isn't offered until the next day.

**3. Should a promised job that runs over keep its payments in the forecast?** Catch up on Mar 8 with 2 hours left of a pinned job that was due on Mar 5. It's flagged as not fitting, and all that it's still to pay leaves the chart until she moves its deadline. Its card also gives the whole fee over the hours left, so a $1,000 job of 30 hours reads "2 h at $500/h".

**4. Should a job for $0 count as a payment?** A pinned favor with the form's usual 30 days' delay moves "all in by" from Mar 5 to Apr 4, and catching up says that it "becomes an unpaid invoice". A balance of $0 is left out in every other case.

**5. Should Remove check for another tab's change, as Save does?** From an outdated form it removes the changed offer without a word. Undo brings it back.

**6. Is 100 steps of Undo enough?** README.md gives no limit, but the oldest 2 of 102 changes couldn't be undone.

Two gaps that README.md names are as it says. Books edited by hand to repeat an id show both offers as taken. And if she's short anyway, a $9,000 fee that comes after the 180 days loses to $50 now, and its card says so.
