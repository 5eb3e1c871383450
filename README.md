# Which Jobs to Take

This is a web page for a freelancer who has more offers than time. You enter your offers, your free hours and your bills. The page chooses the offers that fit your hours and pay in time for your bills, spreads the work over your days, and charts your cash. Each offer that it declines says why, and what fee, deadline, quicker payment or deposit would get it in.

The page runs in your browser with no server, and keeps what you enter there. It's written in Stet, whose pages are experimental, and it has only been tried in Chromium.

To run it, you need Stet and Node 22.15 or later. Run `stet run --watch` in this folder, and open http://127.0.0.1:8080. To publish it, run `stet release`, which writes the site to site/dist.

## An example

1. The page opens on an example of its own, so press **Clear it and start mine**. You now have 6 free hours each weekday, and a floor of $0 for your cash to stay above.
2. Under **Bills**, enter 200 as your cash and press Enter. Add a bill called Rent for 1000, first due 14 days from today.
3. Add an offer called Logo, with 30 hours of work, a fee of 1000, a deadline 6 days from today, and 0 days from deadline to payment.
4. Add one called Mural, with the same hours and deadline, a fee of 2000, and 30 days to payment.

Only one of them fits in the week, and the page says "Take 1 of your 2 offers." It takes Logo, because Mural would pay too late for the rent. Mural's card says that you'd be $800 below your floor on the day that the rent is due, though you'd earn $1,000 more.

One of that card's suggestions is "A deposit of $800". If the client agrees, press **Apply** beside it. The page now takes Mural and declines Logo, and your cash still never drops below your floor.

## The rules

### The page

- **Offers** has a card for each offer. Pin those that you've promised. Point at a declined one to see what it would do to your cash.
- **Cash** has the chart, each day below your floor with its exact shortfall, and each job's payments. A split fee's amounts are each under their own mark, on a lower line where they'd overlap. **Statement** has the figures as a table.
- **Hours** has your usual week, and a calendar of the work where you can change any day. It reaches your last deadline, and you can show four more weeks at a time, up to two years off.
- **Bills** has your cash, your floor, the days that clients pay late, your bills, and your invoices, which are money that you're already owed. A monthly one falls once a month from its first date. Choosing a currency only changes the symbol.
- There can be up to 20 offers, since the search is exact. A deadline or a bill's first date can be up to two years off, an invoice's or a part payment's up to three, and a payment delay up to a year. The invoice form allows the lateness on top of that, since a finished job's invoice can be that much later.
- Changes can be undone until you reload, or change something in another tab. A form isn't saved if another tab has changed its entry meanwhile, but Remove makes no such check.
- Clearing the example removes its offers, bills and invoices, edited or not, and keeps those that you added. It resets your cash, floor, currency, hours and lateness. The plan then starts today, unless a bill, an invoice or a part payment of yours has come due since it began, which is left for catching up. The new start can pass a job's deadline, even a pinned one's, and then that job isn't taken.

### Payments

- An offer can have up to six **part payments**, and an amount that's **Already paid**, which is in your cash already. They come out of the fee, and the rest is the **balance**, which can't be negative. Fees and hourly rates go by the whole fee.
- The balance is due its delay after the deadline, even if the work is done early, so a later deadline also means later money. A part payment may come after it. If nothing is left for the balance, it isn't shown as a payment or invoiced, and "all in by" goes by the part payments.
- Money counts from the day that it's expected, and a job's counts only if it's taken. A day is judged by the cash at its end, so a fee covers a bill on the same day.
- If a job isn't taken, its card says that you may have to give back what's already paid. Your cash doesn't change.
- A part payment is above zero, and a new date is refused if it would be expected before the plan's first day. Its amount is read as "Already paid" is, in your browser's language and with the same refusals.
- You can also type that amount as a percentage, such as 30% or 12.5%, with a decimal point in every language. It's saved as an amount, rounded down to the cent, so it doesn't follow a later change of fee.

### Clients who pay late

- **Days that clients pay late**, or the *lateness*, is a whole number from 0 to 90, and starts at 0. Each part payment and balance is *expected* that many days after its *agreed* day. Bills and invoices keep their dates.
- The choice, the chart and its rows, the flags, the previews, the Statement, "all in by" and catching up go by the expected days. An offer's card, its form and its suggestions give the agreed dates.
- Changing the number changes nothing in any offer. Above 0, the summary says what it allows for.
- A day that you give a part payment when catching up gets no lateness, and its card and form give that day. If you change it in the form, it's an agreed date again. Books that were saved before such days were kept still have that day, less the lateness, as an agreed date.
- If you lower the lateness so that an unpaid part payment would be expected before the plan starts, it's expected on the plan's first day, and keeps its agreed date.

### The choice and the suggestions

- An accepted job gets all its hours between its start and its deadline, and no day is overfilled, even for pinned jobs. If those don't all fit, the page flags the ones that it leaves out, and looks for a deadline that would make room.
- The best set keeps the most pins, then goes longest before a day below the floor, then has the least shortfall, then earns the most, and then takes the fewest hours. Shortfall is added up day by day over the plan's first 180 days, or until four weeks after the last bill or invoice if that's longer.
- So the page gives up any amount of fees to avoid being a cent short. The declined offer's card says how much more you'd earn with it. To overrule the page, pin the job or lower the floor.
- Each suggestion is the smallest change to one term of one offer that gets it in, allowing for the lateness. It's a higher fee up to 100,000,000, a later deadline, a shorter delay or a deposit, and amounts are in whole dollars, euros and so on. For a pinned offer, it only counts if more pins are kept than before. If nothing would get the offer in, the page says so.
- A suggested fee, deadline or delay changes only the balance's amount or day. A **deposit** is moved from the balance to the job's start, or to the plan's first day if that's later, and is expected late like any other payment. Apply adds it as a part payment, so an offer that has six gets none.

### Catching up

When you come back on a later day, **Catch up** moves the plan on to today. It supposes that your bills, invoices and pinned jobs went to plan, and lets you say otherwise. One Undo takes it all back.

- **The date.** It goes by the date when you press it, and names that. If the date changes while it's open, it keeps what you've marked and typed, brings its lists up to date and tells you. A press of "Plan from today" that finds a new date only shows you that, and the next one saves. A day that you gave is refused once it has gone, until you give another.
- **Hours left.** It shows every pinned job's hours left, as the plan supposes them, and you can enter from 0 to 10,000. At 0 the job is done, and each of its unpaid payments becomes an invoice of its own, for the day that it's expected. What was already paid is never invoiced.
- **An unfinished job** stays pinned with those hours and the same fee, even if its deadline has passed. All that its client has paid joins its "Already paid", and its balance is still to come even if that day has passed. A part payment that isn't expected yet keeps its agreed date, even if that has passed. If the job's hours no longer fit, it isn't taken, and the forecast leaves out what it's still to pay.
- **An offer that isn't pinned** has brought you nothing. If a part payment's date has passed, today becomes its agreed date.
- **Paid to you** lists what was expected before today: each month of each invoice, finished jobs' balances, and pinned jobs' part payments, whether or not the job fitted. Mark one **Not paid yet**, and it leaves the suggested cash and counts from the day that you now expect it. That starts as 14 days from today, and can be from today to three years off. An unfinished job's part payment stays a part payment, and anything else becomes a single invoice.
- **Still to come** lists the next month of each invoice, and the pinned jobs' other payments. Mark one **Paid already**, and it joins the suggested cash and leaves the forecast. A repeating invoice's later months keep their dates, and its form then has just those months.
- **Bills that you paid** lists each month of each bill before today. Mark one **Not paid yet**, and it's no longer taken out of the suggested cash, and stays under Bills as a single bill for the day that you'll pay. That starts as today, and can be from today to two years off. Later months are unchanged.
- **A bill that isn't due yet** isn't listed. If you pay one early, edit or remove it under Bills yourself, or it's taken out of your cash again on its day.
- **The suggested cash** follows your answers until you type your own. If yours differs, the page says by how much, and accepts it. If yours includes a payment that you haven't marked as paid already, that's counted twice.

## Known limits

- After catching up, a job's rate is its whole fee over the hours left.
- A click straight from a field under Bills can be lost, or apply a term that has just changed.
- A click outside Catch up throws away your answers.
- In a short window, a form's refusal can be out of sight.
- After the lateness is lowered, catching up can list a part payment on a day before the plan starts.
- A job for $0 counts as a payment.
- Undo has 100 steps.
- With 20 similar offers, planning can take three seconds and the suggestions two minutes.

## What's proved, and what's only tested

`stet prove` proves these for any books that the page takes. The files are in site/src/rules.

- **Hours.** An accepted offer gets exactly its hours on its own days, a declined one gets none, and no date has more work than its free hours. Jobs are said to fit just when some arrangement exists, and then the page finds one (guarantees.stet, plan.stet, books.stet, fit.stet, room.stet, schedule.stet).
- **Cash.** A day's cash is the opening cash, with just the bills, invoices and accepted offers' payments that are expected by then, each once. An offer's payments add up to exactly its fee, and what's already paid is never added again (guarantees.stet, entries.stet, job.stet).
- **Flags.** The forecast reaches every payment, and its last shortfall holds for every later day. Just the days below the floor are flagged, once each, in order and with their exact shortfalls. The lowest day is the first on which cash is lowest (plan.stet, cash.stet, guarantees.stet).
- **Lateness.** The setting takes just its range, and changes nothing else in the books. More of it never gives you more of an accepted job's money by any day, and delays none by more than the extra days (forms.stet, books.stet, job.stet).
- **The choice.** No set that fits is better than the chosen one. If all your pins can fit, they're all taken, and if some set keeps them all and stays above the floor, you're never short (merit.stet, search.stet, plan.stet).
- **Suggestions.** Each one gets its offer in, no smaller change of its kind would, and if a kind isn't suggested, none would. Apply makes just that change. A card's reason has the right figures: the hours that are free on the offer's days, or else the day, shortfall and fees of the best set that has it (terms.stet, books.stet, advice.stet).
- **What catching up lists.** It has every pinned job with its hours left, and each of their payments with its amount and expected day. The listed payments add up to all that those jobs owe you, the bills and invoices before today, and one more month of each invoice that has one. A new day is refused just if it's missing or out of range (listing.stet, marks.stet).
- **What catching up changes.** The suggested cash differs from your old cash by just the listed payments that are paid. Each sum is then in just one place, and counts from the same day as before unless you marked it. One that's not paid yet counts once and only from its new day, whatever the lateness becomes. Just the unfinished offers remain, and only their hours, what they've paid and their part payments change. Each unpaid payment that can't stay with its entry becomes one single bill or invoice. An unmarked bill with a month left doesn't change, and nor do your settings or any later day's hours (catch_up.stet).
- **Clearing the example.** Just your own entries remain, unchanged, and the lateness is 0. The new first day passes none of your bills, invoices or part payments (example.stet).
- **Saving a form.** An outdated form changes nothing. Any other is saved, unless it would be a 21st offer, and no other entry of its kind is lost (books.stet).

The proofs stop in three places:

- They're about calls that return, and those on suggestions suppose that each trial of new terms does. They don't say how long a search takes, or rule out an overflow or a date past the year 9999. Those are checked as the page runs, and so are the limits on amounts, hours and the numbers of offers and part payments, and that a balance isn't negative.
- Finding an offer's answer and hours supposes that no two offers share an id. Saving and catching up are proved to keep that so, but it isn't checked when saved books are read. If they've been edited by hand to repeat an id, both offers can show as taken.
- They're about the suggested cash, and not an amount that you type in its place.

`stet test` compares the choice and the suggestions with a slow model that tries every set, with up to 6 offers, part payments and late clients. It compares the choice with 20 offers too. These are only tested:

- That the page gives the rules the right values, such as the plan of the present books, the entry that a form was opened on, and your answers and the date when catching up.
- Which jobs a declined offer would push out, which reason is given when several are true, and that a pin brings the extra fees that a card names.
- That a mark is on just its own payment, that each month of a bill or invoice is listed by itself with the right name, amount and date, that an invoice's month still to come is its next, and that each new bill or invoice has an id of its own.
- That the plan after catching up keeps the promises that fitted, and has the same cash and work if you'd pinned all that was taken.
- That catching up copes with a change of date. The tests fake the date, and no real sleep was tried.
- That the example's entries are told apart from yours, and that older saved books open as they did.
- All that's drawn, and the forms, including how an amount is read in five languages and that a day which you gave is kept. The same goes for pinning, saving, Undo, two tabs at once, and the example above on each day of the week.

## The code

site/src/rules has no vars or views. There, books.stet turns what's entered into a problem, search.stet chooses, plan.stet schedules and forecasts, and advice.stet explains. For catching up, listing.stet lists the payments, marks.stet holds your marks on them, and catch_up.stet moves the books on. fit.stet, merit.stet, guarantees.stet and the folder proofs never run: they say what's proved, and why.

In site/src, state.stet saves the books, calendar.stet reads the date, adviser.stet gets the advice from a worker, and views draws it all. Tests are beside what they test, except that the page tests of catching up are in catching_up, with a file for each part of its rules. Page tests share visits.tests and sample_entries.tests.

The page uses Stet's look, icons, data table, tabs, dialogs, toasts, tooltips, shortcuts and undo. The calendar isn't a data table or its grid, because its cells are days that wrap, with no rows to sort. Nor are the part payments or the lists for catching up, which are a form's fields. Stet has no part here for charts.
