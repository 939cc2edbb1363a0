// Every colony under its parent, with a bar for the months in which it lived.
import extra/tree_view
import extra/viewers/trees
import ../game
import ../rules/family { Colony }
import ../words

pub view FamilyTree() {
  live colonies = game.sea.family.colonies
  live numbers = List.filled_by(@colonies.size, number => number)
  live ids = @numbers.map(number => "{number}")
  live outline = trees.from_records(
    @numbers,
    number => trees.Item { id: "{number}", label: words.colony_name(@colonies[number]) },
    number => @colonies[number].origin.map(brood => "{brood.parent}"),
  )

  // The tree grows while it's on show, so it's the closed branches that are remembered.
  var closed = List<Text>()
  live open = @ids.filter(id => not @closed.has(id))
  live branches = @colonies.filter_map(colony => colony.origin.map(brood => "{brood.parent}"))
  live chosen = game.traced.map(number => "{number}")
  live tree = tree_view.tree(
    @outline,
    selected: @chosen,
    open: @open,
    selects_branches: true,
    on.select: game.trace_ancestry(@ids.find(value)),
    on.open: @closed = @branches.filter(id => not value.has(id)),
  )

  <p class="biography">
    if game.traced is some(number) {
      {words.biography(game.sea.family, number)}
    } else {
      "Choose a colony to trace its line back to the whale."
    }
  </p>
  <tree_view.Rows tree={@tree} label="Colonies">
    view row(it) {
      <tree_view.TreeRow tree={@tree} row={it}>
        if @ids.find(it.id) is some(number) { <Life colony={@colonies[number]}/> }
      </tree_view.TreeRow>
    }
  </tree_view.Rows>
}

view Life(colony: Colony) {
  now = game.sea.month()
  percent_per_month = 100.0 / F64(now + 1)

  <span class="colony species-{colony.species.name}" class.gone={not colony.is_alive_in(now)}>
    <span class="name">{words.colony_name(colony)}</span>
    <small>{words.lifetime(colony, now)}</small>
    <span class="track">
      <span
        style.margin-left="{F64(colony.born) * percent_per_month}%"
        style.width="{F64(colony.last_alive - colony.born + 1) * percent_per_month}%"
      ></span>
    </span>
  </span>
}
