// The panel beside the seafloor.
import icons { Icon }
import widgets/tabs
import ../game
import ./family_tree { FamilyTree }
import ./plan_list { PlanList }
import ./town_table { TownTable }

table Topic | title: Str {
  family    | "Colonies"
  towns     | "Towns"
  plan      | "Plan"
}

pub var is_open = false
var topic = Topic.family
pub live shows_plan = @is_open and @topic == :plan

// The table of towns counts as part of the family tree, and shares its button.
pub live shows_family_tree = @is_open and @topic != :plan

fn close() {
  @is_open = false
  game.trace_ancestry(none)
}

fn open(wanted: Topic) {
  @is_open = true
  @topic = wanted
}

pub fn toggle_family_tree() {
  if @shows_family_tree { close() } else { open(:family) }
}

pub fn toggle_plan() {
  if @shows_plan { return close() }
  open(:plan)
  Window.focus("plan")
}

pub view Almanac() {
  <aside class="almanac" class.revising={game.draft is not none} aria-label="Almanac">
    <header>
      <tabs.Tabs
        id="almanac"
        aria-label="Topics"
        items={Topic.all}
        selected={@topic}
        on.select={@topic = value}
      >
        view label(tab) { {tab.title} }
      </tabs.Tabs>
      <button class="ghost icon" aria-label="Close the panel" on.click={close()}>
        <Icon name={icons.x}/>
      </button>
    </header>
    <tabs.Panel id="almanac">
      match @topic {
        :family => <FamilyTree key={game.voyage.chapter}/>
        :towns => <TownTable/>
        :plan => <PlanList/>
      }
    </tabs.Panel>
  </aside>
}
