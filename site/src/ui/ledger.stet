// The account of the water, which always balances.
import ../game

pub view Ledger() {
  live books = game.report.books.in_cubic_meters()

  <section class="ledger" aria-label="Water, in cubic meters">
    <Figure label="m³ of rain" amount={@books.rained}/>
    "="
    <Figure label="stored" amount={@books.stored}/>
    "+"
    <Figure label="evaporated" amount={@books.evaporated}/>
    "+"
    <Figure label="drained" amount={@books.drained}/>
  </section>
}

view Figure(label: Str, amount: Int) {
  <p><b>{amount.with_commas()}</b><small>{label}</small></p>
}
