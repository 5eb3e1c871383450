# Which Jobs to Take

A page for a freelancer who has more offers than time. It chooses the offers that fit your hours and pay in time for your bills, spreads the work over your days, and charts your cash. Each offer that it declines says why, and what fee, deadline, quicker payment or deposit would get it in.

It runs in the browser with no server, and keeps what you enter there. It's written in Stet, whose pages are experimental, and has only been tried in Chromium.

    stet run --watch    # serves it at http://127.0.0.1:8080, and needs Node 22.15 or later
    stet test
    stet prove
    stet release        # writes the site to site/dist

## Using it

The page opens on an example. Try that, or clear it. Clearing removes its offers, bills and invoices, edited or not, and keeps those that you added. Your cash, floor, currency, hours and the days that clients pay late are reset. The plan then starts today, unless a bill, an invoice or a part payment of yours has come due since it began, which is left for catching up.

- **Offers:** add each job's hours, start, deadline, fee and payment delay. Pin those that you've promised. Point at a declined one to see what it would do to your cash, and press Apply to try the terms that it suggests.
- **Cash** has the chart, the days below your floor, and each job's payments. A split fee's amounts are each under their own mark, and go on a lower line where they'd overlap. **Statement** has the figures as a table.
- **Hours** has your usual week, and a calendar of the work where you can change any day. It reaches your last deadline, and you can show four more weeks at a time, up to two years off.
- **Bills** has your cash, your floor, the days that clients pay late, your bills and the money that you're already owed.

Changes can be undone until you reload, or change something in another tab. A form isn't saved if another tab has changed its entry meanwhile.

An offer can have up to six **part payments**, and an amount that's **Already paid**, which is in your cash already. They come out of the fee. The rest is the **balance**, which is paid its delay after the deadline, and can't be negative.

- A part payment is above zero, and is due up to three years off. A new date is refused if the payment would be expected before the plan's first day. Its amount is read as "Already paid" is, in your browser's language, and with the same refusals. You can also type it as a percentage, such as 30% or 12.5%. That's saved as an amount, rounded down to the cent, so it doesn't follow a later change of fee.
- It counts from the day that it's expected, and only if its job is taken. Fees, hourly rates and "earns the most" go by the whole fee.
- If a job isn't taken, its card says that you may have to give back what's already paid. Your cash doesn't change.
- A declined offer may suggest a **deposit**: the smallest whole amount that gets it in when it's moved from the balance to the job's start, or to the plan's first day if that's later. Apply adds it as a part payment, so an offer that has six gets none. A suggested fee, deadline or delay changes only the balance's amount or day.

**Days that clients pay late** is a whole number from 0 to 90, and starts at 0. Each part payment and balance of an offer is *expected* that many days after its *agreed* day.

- The choice, the chart and its rows, the flags, the previews, the Statement, "all in by" and catching up go by the expected days. Bills and invoices keep their dates.
- An offer's card, its form and its suggestions give the agreed dates. Each suggestion allows for the lateness, so a deposit is expected late too.
- A day that you gave a part payment when catching up gets no lateness. Its card and its form give that day. If you change the day in the form, it's an agreed date again.
- Changing the number changes nothing in any offer. Above 0, the summary says what it allows for.

When you come back on a later day, **Catch up** moves the plan on, and carries over what's left of your pinned jobs.

- It goes by the date when you press it, and names that. If the date changes while it's open, it keeps what you've marked and typed, brings its lists up to date and tells you. A press of "Plan from today" that finds a new date only shows you that, and the next one saves.
- It shows every pinned job's hours left, as the plan supposes them, and you can enter from 0 to 10,000. At 0 the job is done, and each of its part payments and its balance is paid or becomes an invoice of its own, for the day that it's expected. What was already paid is never invoiced. Otherwise it stays a pinned offer with those hours, even if its deadline has passed.
- It lists each payment to you that it supposes has come: invoices, each month of a repeating one, finished jobs' balances, and each part payment of a pinned job that was expected before today, whether or not the job fitted. Mark one **Not paid yet**, and it leaves the suggested cash and becomes a single invoice for the day that you now expect it. That starts as 14 days from today, and can be from today to three years off.
- It lists what's still to come, with the days that it's expected: the next month of each invoice, and each other part payment and balance of a pinned job. Mark one **Paid already**, and it joins the suggested cash and leaves the forecast. A repeating invoice's later months keep their dates, and its form then has just those months.
- It lists each bill that it supposes you've paid, month by month. Mark one **Not paid yet**, and it's no longer taken out of the suggested cash, and stays under Bills as a single bill for the day that you'll pay. That starts as today, and can be up to two years off. Later months are unchanged.
- It doesn't ask about a bill that isn't due yet. If you pay one early, edit or remove it under Bills yourself, or it's taken out of your cash again on its day.
- If a job has hours left, all that its client has paid joins its "Already paid", and its balance is still to come even if that day has passed. An unpaid part payment stays a part payment, expected on its new day, and isn't invoiced. One that isn't expected yet keeps its agreed date, even if that has passed. The fee stays the same.
- An offer that isn't pinned has brought you nothing. If a part payment's date has passed, today becomes its agreed date.
- The suggested cash follows your answers until you type your own. If yours differs, it says by how much, and accepts it. One Undo takes it all back.

## What the brief leaves open

- **When does a payment delay start?** At the deadline, even if the work is done early. So a later deadline also means later money.
- **Which set is best?** The one that keeps the most pins, then goes longest before a day below the floor, then has the least shortfall, then earns the most, then takes the fewest hours. Shortfall is added up day by day over the plan's first 180 days, or until four weeks after the last bill or invoice if that's longer. So the page gives up any amount of fees to avoid being a cent short. The declined offer's card says how much more you'd earn with it. To overrule the page, pin the job or lower the floor.
- **What if the pinned jobs don't all fit?** No day is overfilled for them. The page keeps as many as it can, flags the rest, and looks for a deadline that would make room.
- **What if a fee and a bill fall on the same day?** A day is judged by the cash at its end, so the fee covers the bill.
- **What if nothing is left for the balance?** Then it isn't shown as a payment, or invoiced, and "all in by" goes by the part payments. A part payment may also come after the balance.
- **Is lateness added to a day that you give when catching up?** No, since that's the day that you expect. Books that were saved before such days were kept have that day less the lateness as an agreed date, and keep it.
- **What if you say that you'll pay a bill today, and the date changes before you save?** Your answer is kept, and is then refused until you give a day that hasn't gone.
- **Can a percentage have a decimal comma?** No. It's written as in 12.5% in every language.
- **What if you lower the lateness, and a part payment that wasn't expected yet would then be expected before the plan starts?** That can happen after catching up. It isn't in your cash yet, so it's expected on the plan's first day, and keeps its agreed date.
- **What if no fee, deadline, delay or deposit would get an offer in?** The page says so. Each suggestion changes one term of one offer, and a fee or a deposit is in whole dollars, euros and so on.

There can be up to 20 offers, since the search is exact. With 20 much alike and two years of bills, planning took 3 seconds in Chromium, and the suggestions about 65 more in the background, or 80 with five part payments each. With 20 varied ones, it all took under a second. A deadline or a bill's first date can be up to two years off, an invoice's or a part payment's up to three, and a payment delay up to a year. The invoice form allows the lateness on top of that, since a finished job's invoice can be that much later. Choosing a currency only changes the symbol.

## The rules, and how they're checked

**Proved** in site/src/rules, for any number of offers that the page takes.

Hours and money, from the dates and amounts in your saved entries (guarantees.stet):

- An accepted offer gets exactly its hours, with none before its start or after its deadline. A declined one gets none. The booked jobs are just the chosen set, each once (plan.stet).
- No date has more work than its free hours. Those are its weekday's, unless you've changed that date (books.stet).
- What's already paid, the part payments and the balance add up to exactly the fee (entries.stet, job.stet). That the balance isn't negative is checked whenever an offer is made, changed or read.
- A day's cash is the opening cash, with just the bills, invoices and accepted offers' payments that are expected by then, each once. Bills and invoices count from the plan's first day, and a monthly one once a month from its first date, without the months that catching up has taken off. A part payment is expected the lateness after its date, or on it if you gave that day when catching up, and a balance the lateness after its deadline and delay. No part payment is lost because its date has passed. What's already paid is never added (entries.stet).
- More lateness never gives you more of an accepted job's money by any day, and delays it by no more than the extra days (job.stet).
- The setting takes just the whole numbers from 0 to 90 (forms.stet), and changing it changes nothing else in the books, so no offer's fee, hours or agreed dates (books.stet).
- The forecast reaches every bill and every payment of an accepted job. Each of its days that's below the floor is flagged once, with its exact shortfall, and no other day is. The flags are in order, and the lowest day is the first on which cash is lowest (cash.stet).
- A shortfall on the forecast's last day is also the shortfall on every later day.

The choice:

- No set that fits is better than the chosen one, by the order under "Which set is best?" (merit.stet, search.stet).
- If all your pinned jobs can fit, they're all taken. If some set keeps them all and stays above the floor, you're never short (plan.stet).
- Jobs are said to fit just when some arrangement of their hours exists, and then the page finds one. So the chosen set can always be scheduled (fit.stet, room.stet, schedule.stet).

The advice on a declined offer:

- Each suggested term gets the offer into the best set, with the lateness allowed for. No smaller change of that kind would, and if a kind isn't suggested, none would. For a pinned offer, a term only counts if more pins are kept than before. That's among whole fees up to 100,000,000, later deadlines up to two years off, shorter delays, and whole deposits up to the balance if there are fewer than six part payments (terms.stet).
- Apply makes just that change, to just that offer. Only a deposit touches its part payments, by adding one (books.stet).
- The figures in a reason are right. If the offer can't fit even by itself, it gives the hours that are free on its days. Otherwise the day, the shortfall and the fees lost or gained are those of the best set that has the offer (advice.stet).

Catching up (catch_up.stet):

- Just the unfinished offers remain. A pinned one has the hours that you entered, or else loses those that were planned before today. Its part payments that were expected before today join what's already paid, and nothing else does unless you mark one of its payments. Another offer's past dates for part payments move to today. Nothing else in an offer changes. Nor do your floor, the lateness or any later day's free hours.
- Every sum that you're owed, and every bill, is in just one place: the suggested cash or what's still to come. What was already paid isn't added again. This is about the suggested cash, and not an amount that you type. If yours includes a payment that you haven't marked as paid already, that's counted twice.
- Your bills, invoices and pinned jobs bring the same money on the same days, whatever hours you enter, apart from the payments that you mark. One that's paid already is in your cash from today, and isn't added on its day. If a job's hours no longer fit, it isn't taken, and the forecast leaves out what it's still to pay.
- Every pinned job is listed. The listed payments add up to all that those jobs owe you, the bills and invoices before today, and one more month of each invoice that has one. Your cash changes by just those that are listed as paid or that you mark as paid already, less any that you mark as not paid.
- A payment that you mark as not paid is a part payment again if its job remains, and otherwise one single invoice or bill. No fee, no job's balance and no other bill changes. Its new day is refused just if it's missing, before today or over three years off, or two for a bill (late_payments.stet).
- That payment counts once, and only from its new day, whatever the lateness becomes. That the offer's form keeps that day is only tested.

Clearing the example (example.stet):

- Just your own entries remain, unchanged, and the lateness goes back to 0.
- The plan's new first day passes none of your bills, invoices or part payments. It can pass a job's deadline, even a pinned one's, and then that job isn't taken.

Saving an offer or a bill (books.stet):

- Nothing is changed if the entry is no longer what its form was opened on. Otherwise it's saved, unless it would be a 21st offer, and no other entry of its kind is lost. Remove makes no such check.

**Where the proofs stop:**

- They're about calls that return. They don't say how long a search takes, or rule out an overflow or a date past the year 9999. Those are checked as the page runs, and so are the limits on amounts, hours and the numbers of offers and part payments.
- Finding an offer's answer and hours supposes that no two offers share an id. Saving an offer and catching up are proved to keep that so, but it isn't checked when saved books are read. If they've been edited by hand to repeat an id, both offers can show as taken.
- The proofs about suggestions suppose that each trial of new terms returns (terms.stet), and one about unpaid payments supposes the same of adding up the suggested cash (late_payments.stet). The page makes those same calls.

**Only tested:**

- That the page gives the rules the right values: the plan of the present books, the position of a declined offer, the entry that a form was opened on, and your answers and the date when catching up.
- Which jobs a declined offer would push out, which reason is given when several are true, and that a pin brings the extra fees that a card names.
- That the new plan after catching up keeps the promises that fitted, and has the same cash and work if you'd pinned all that was taken. That's tried on generated books, and so are the name, amount and date of each listed payment, that each part payment and each month is listed by itself, that an invoice's month still to come is its next, and that each new invoice or bill has an id of its own. What the dialog says of each job is tried on examples.
- That catching up copes with a change of date, which is tried with drawn jumps forward and back. The tests fake the date, and no real sleep was tried.
- That the example's entries get the example's ids, and yours get ids of your own.
- That books saved before there was a lateness open with 0, and that every answer at 0 is as it was. The earlier tests all run at 0.
- All that's drawn, including a deposit's share of the fee, that cards and forms give the agreed dates, and that a row's amounts are under their marks and don't overlap, at six widths. The forms, including how a typed amount or percentage is read, a part payment's dates, and an invoice that has had a month paid early. A part payment's amount is compared with "Already paid" in five languages. Pinning, saving, undo and two tabs at once. Page tests read back the figures, the lists and the chart's lines.

The choice is also compared with a slow model that tries every set, with up to 6 offers and with 20. So are the terms of each declined offer, with up to 6. Both are compared with part payments and with late clients too, with up to 6 offers.

## The code

site/src/rules has no vars or views. There, books.stet turns what's entered into a problem, search.stet chooses, plan.stet schedules and forecasts, and advice.stet explains. catch_up.stet and late_payments.stet move the books on to today. fit.stet, merit.stet and guarantees.stet never run: they say what's proved, and the lemmas are in site/src/rules/proofs. state.stet saves the books, calendar.stet reads the date, adviser.stet gets the advice from a worker, and site/src/views draws it all.

The page uses Stet's look, icons, data table, tabs, dialogs, toasts, tooltips, shortcuts and undo. The calendar isn't a data table or its grid, because its cells are days that wrap, with no rows to sort. Nor are the part payments or the lists for catching up, which are a form's fields. Stet has no part here for charts.
