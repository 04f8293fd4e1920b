// The tree of who encloses whom, and the latest news of the family.
import extra/tree_view
import extra/viewers/trees
import ../game
import ../rules/arrangement { least_area }
import ../rules/census { Entry }
import ./swatch { Swatch }

live outline = trees.from_records(
  game.report.entries,
  entry => item_for(entry),
  entry => entry.parent.map(id => "{id}"),
)

live too_small = Set.of(
  game.report.entries.filter(entry => entry.area < least_area).map(entry => "{entry.member.id}")
)

live selected_key: Text? = game.selected.map(id => "{id}")

live tree = tree_view.tree(
  @outline,
  selected: @selected_key,
  selects_branches: true,
  on.select: game.select(Size.of(value.to_int() else return) else return),
)

fn item_for(entry: Entry) -> trees.Item {
  trees.Item {
    id: "{entry.member.id}",
    label: entry.member.name(),
    detail: "{entry.area.with_commas()} m²",
    starts_open: true,
  }
}

pub view FamilyTree() {
  <section class="family">
    <h2>"Family tree"</h2>
    <tree_view.Rows tree={@tree} label="Lakes and islands">
      view row(it) {
        <tree_view.TreeRow tree={@tree} row={it}>
          <Swatch depth={it.depth}/>
          <span class="name">{it.label}</span>
          if @too_small.has(it.id) { <small class="too-small">"too small to count"</small> }
          <small class="area">{it.detail}</small>
        </tree_view.TreeRow>
      }
    </tree_view.Rows>
  </section>
}

pub view News() {
  <section class="news">
    <h2>"Lately"</h2>
    if game.report.news.is_empty() {
      <p class="muted">"Nothing has split, spilled or merged yet."</p>
    }
    <ol tabindex="0" aria-label="Events, newest first">
      for event in game.report.news {
        <li><Swatch depth={event.who.depth}/><span>{event.sentence()}</span></li>
      }
    </ol>
  </section>
}
