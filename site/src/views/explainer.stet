pub view Explainer() {
  <details class="muted">
    <summary>"How the page chooses"</summary>
    <div class="stack">
      <p>"Of all the sets of offers that fit your free hours, it takes the one that:"</p>
      <ol>
        <li>"keeps the most of your pinned jobs,"</li>
        <li>"then goes longest before your cash drops below the floor,"</li>
        <li>
          "then has the least shortfall, added up day by day over the plan's first 180 days, or"
          " until four weeks after your last bill or invoice if that's longer,"
        </li>
        <li>"then earns the most, and then takes the fewest hours."</li>
      </ol>
      <p>
        "Work is done as early as it can be, with the nearest deadline first. A fee arrives its"
        " payment delay after the deadline, even if you finish early. What you enter stays in this"
        " browser."
      </p>
    </div>
  </details>
}
