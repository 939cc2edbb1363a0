// The panel beside the seafloor.
import icons { Icon }
import widgets/tabs
import ../game
import ./family_tree { FamilyTree }
import ./town_table { TownTable }

table Topic | title: Str {
  family    | "Colonies"
  towns     | "Towns"
}

pub var is_open = false

pub fn toggle() {
  @is_open = not @is_open
  game.trace_ancestry(none)
}

pub view Almanac() {
  var topic = Topic.family

  <aside class="almanac" aria-label="Almanac">
    <header>
      <tabs.Tabs
        id="almanac"
        aria-label="Topics"
        items={Topic.all}
        selected={@topic}
        on.select={@topic = value}
      >
        view label(tab) { {tab.title} }
      </tabs.Tabs>
      <button class="ghost icon" aria-label="Close the panel" on.click={toggle()}>
        <Icon name={icons.x}/>
      </button>
    </header>
    <tabs.Panel id="almanac">
      match @topic {
        :family => <FamilyTree key={game.voyage.chapter}/>
        :towns => <TownTable/>
      }
    </tabs.Panel>
  </aside>
}
