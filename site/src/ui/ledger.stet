// The account of the water, which always balances.
import ../game
import ../rules/grid { meter }

pub view Ledger() {
  live books = game.report.books

  // Each figure is the difference of two rounded running totals, so that they add up as shown too.
  live stored = @books.stored / meter
  live evaporated = (@books.stored + @books.evaporated) / meter - @stored
  live drained =
    (@books.stored + @books.evaporated + @books.drained) / meter - @stored - @evaporated

  <section class="ledger" aria-label="Water, in cubic meters">
    <Figure label="m³ of rain" amount={@books.rained / meter}/>
    "="
    <Figure label="stored" amount={@stored}/>
    "+"
    <Figure label="evaporated" amount={@evaporated}/>
    "+"
    <Figure label="drained" amount={@drained}/>
  </section>
}

view Figure(label: Str, amount: Int) {
  <p><b>{amount.with_commas()}</b><small>{label}</small></p>
}
