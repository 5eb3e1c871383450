import ../rules/job { max_lateness, max_parts }

pub view Explainer() {
  <details class="muted">
    <summary>"How the page chooses"</summary>
    <div class="stack">
      <p>"Of all the sets of offers that fit your free hours, it takes the one that:"</p>
      <ol>
        <li>"keeps the most of your pinned jobs,"</li>
        <li>"then goes longest before your cash drops below the floor,"</li>
        <li>
          "then has the least shortfall, added up day by day over the plan's first 180 days, or"
          " until four weeks after your last bill or invoice if that's longer,"
        </li>
        <li>"then earns the most, and then takes the fewest hours."</li>
      </ol>
      <p>
        "Work is done as early as it can be, with the nearest deadline first. A job's part payments"
        " each count from their own day, and only if it's taken. What's already paid is in your"
        " cash, so it isn't added again. The rest of the fee is the balance, which arrives its"
        " payment delay after the deadline, even if you finish early. What a job earns is its"
        " whole fee, including what's already paid."
      </p>
      <p>
        "A declined offer shows the smallest change of each kind that would get it in. A higher fee,"
        " a later deadline or a shorter delay changes only the balance's amount or day. A deposit"
        " moves a whole amount from the balance to the job's start, or to the plan's first day if"
        " that's later. It's added as a part payment, and an offer can have up to {max_parts}."
      </p>
      <p>
        "Under Bills, “Days that clients pay late” can be from 0 to {max_lateness}. Each part payment"
        " and balance is expected that many days after its agreed day. The choice, your cash and"
        " catching up go by the expected days. Bills and invoices keep their dates. An offer's card,"
        " its form and its suggestions give the agreed dates, and each suggestion allows for the"
        " lateness. If you gave a part payment's day when catching up, it's expected on that day,"
        " until you change it in the form."
      </p>
      <p>"What you enter stays in this browser."</p>
    </div>
  </details>
}
