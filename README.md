# Which Jobs to Take

A page for a freelancer who has more offers than time. It chooses the offers that fit your hours and pay in time for your bills, spreads the work over your days, and charts your cash. Each offer that it declines says why, and what fee, deadline or quicker payment would get it in.

It runs in the browser with no server, and keeps what you enter there. It's written in Stet, whose pages are experimental, and has only been tried in Chromium.

    stet run --watch    # serves it at http://127.0.0.1:8080, and needs Node 22.15 or later
    stet test
    stet prove
    stet release        # writes the site to site/dist

## Using it

The page opens on an example. Try that, or clear it.

- **Offers:** add each job's hours, start, deadline, fee and payment delay. Pin those that you've promised. Point at a declined one to see what it would do to your cash, and press Apply to try the terms that it suggests.
- **Cash** has the chart, the days below your floor, and each job's wait for its fee. **Statement** has the figures as a table.
- **Hours** has your usual week, and a calendar of the work where you can change any day.
- **Bills** has your cash, your floor, your bills and the money that you're already owed.

Changes can be undone until you reload. When you come back on a later day, **Catch up** moves the plan on, and carries over what's left of your pinned jobs.

## Open questions

The brief leaves these open. This is what the page does.

- **When does a payment delay start?** At the deadline, even if the work is done early. So a later deadline also means later money.
- **Which set is best?** The one that keeps the most pins, then goes longest before a day below the floor, then has the least shortfall, then earns the most, then takes the fewest hours. Shortfall is added up day by day until four weeks after the last bill or invoice. So the page gives up any amount of fees to avoid being a cent short. To overrule it, pin the job or lower the floor.
- **What if the pinned jobs don't all fit?** No day is overfilled for them. The page keeps as many as it can, flags the rest, and looks for a deadline that would make room.
- **What if a fee and a bill fall on the same day?** A day is judged by the cash at its end, so the fee covers the bill.
- **What if no fee or deadline would get an offer in?** The page says so. Each suggestion changes one term of one offer, and a fee is in whole dollars, euros and so on.

There can be up to 20 offers, since the search is exact. With 20, the hardest case that was tried took half a second to plan, and seven more in the background for the suggestions. A deadline or a bill's first date can be up to two years off, and a payment delay up to a year. Choosing a currency only changes the symbol.

## The rules, and how they're checked

**Proved** for every plan, in site/src/rules:

- Every accepted job is one of the offers, and gets exactly its hours, with none before its start or after its deadline (schedule.stet, plan.stet).
- No day has more work than its free hours (schedule.stet).
- A day's cash is the opening cash, with just the bills, invoices and accepted jobs' fees that have come due since the plan began. A fee is due its delay after its deadline (plan.stet, entries.stet).
- The forecast reaches the last bill. Each of its days that's below the floor is in the list of flags with its exact shortfall, and no other day is (plan.stet, cash.stet).

These are about numbered days, and a plan that declined everything would meet them. The rest is **only tested:**

- That the chosen set is the best, that pins are kept whenever they fit, and that you're never short if some set that keeps them avoids it. Generated cases are compared with a slow model that tries every set.
- That the chosen set can always be scheduled. That's also checked each time a plan is made.
- That each suggested term gets its offer in, and that no smaller change would, against the same model.
- Turning dates, weekly hours and monthly bills into numbered days, and catching up.
- All that's drawn, the forms, saving, undo and two tabs at once. Page tests read back the figures, the lists and the chart's lines.

## The code

site/src/rules has no vars or views. There, books.stet turns what's entered into a problem, search.stet chooses, plan.stet schedules and forecasts, and advice.stet explains. state.stet saves the books, adviser.stet gets the advice from a worker, and site/src/views draws it all.

The page uses Stet's look, icons, data table, tabs, dialogs, toasts, tooltips, shortcuts and undo. The calendar isn't a data table or its grid, because its cells are days that wrap, with no rows to sort. Stet has no part here for charts.
