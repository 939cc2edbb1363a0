// Who lives in each town, and what's left to eat. It says in words what the canvas shows.
import fields
import extra/data_table { column }
import ../game
import ../rules/sea { Sea }
import ../words

pub data TownRow { name: Text, residents: Text, bone: Int, wood: Int }
pub TownRow is fields.Fields

fn describe(sea: Sea, town: Size) -> TownRow {
  residents = sea.family.residents(town).map(species => species.name)
  TownRow {
    name: words.town_name(town),
    residents: if residents.is_empty() { "nobody" } else { residents.join(", ") },
    bone: sea.larder.portions(town, :bone),
    wood: sea.larder.portions(town, :wood),
  }
}

pub view TownTable() {
  live rows = List
    .filled_by(game.sea.towns.size, town => town)
    .sorted_by(town => game.sea.towns[town].x)
    .map(town => describe(game.sea, town))
  live columns = [
    column("name", "Town", sortable: false, width: 112),
    column("residents", "Residents", sortable: false, width: 124),
    column("bone", "Bone", sortable: false, width: 64, numeric: true),
    column("wood", "Wood", sortable: false, width: 64, numeric: true),
  ]
  live table = data_table.table(@rows, row => row.name, @columns, is_paged: false)

  <data_table.Table table={@table} label="Towns" cards={false}/>
}
