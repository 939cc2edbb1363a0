// The months from the start to the end of the crossing, with what the plan makes happen in them.
import icons { Icon }
import ../game
import ../rules/species { Species }
import ../words
import ./almanac

live is_winning = game.forecast.is_winning()

pub view Timeline() {
  <div class="timeline">
    <button class="revise" aria-pressed={almanac.shows_plan} on.click={almanac.toggle_plan()}>
      <Icon name={icons.pencil}/>"Revise"
    </button>
    <div class="months">
      <input
        type="range"
        aria-label="Timeline"
        aria-valuetext="Month {game.sea.month()}"
        min="0"
        max={game.last_month}
        value={Int(game.sea.month())}
        on.pointerdown={game.pause()}
        on.input={game.go_to(value)}
      />
      <div class="marks"><Drops/><Fates/></div>
    </div>
    <p class="finish" class.safe={@is_winning}>
      <small>
        if @is_winning { "Wins in " } else { "Loses in " }
      </small>
      "month {game.last_month}"
    </p>
  </div>
}

// A month's drops share a mark, and so do all that are too late.
view Drops() {
  in_time = game.plan.drops.filter(drop => not drop.is_too_late(game.last_month))
  too_late = game.plan.drops[in_time.size..]

  for month in Set.of(in_time.map(drop => drop.month)) {
    <Mark
      class="drop"
      class.planned={month > game.sea.month()}
      month={month}
      label="Month {month}: {words.pieces(in_time.filter(drop => drop.month == month))}"
    />
  }
  if not too_late.is_empty() {
    <Mark class="drop late" month={game.last_month} label="Too late: {words.pieces(too_late)}"/>
  }
}

view Fates() {
  for species in Species.all {
    fate = game.forecast.fate(species)
    (month, has_arrived) = (game.forecast.month_of(fate), fate is :arrives(_))
    if month > game.last_month { continue }
    <Mark
      class="fate species-{species.name}"
      class.lost={not has_arrived}
      month={month}
      label="Month {month}: {species.name} {if has_arrived { "arrive" } else { "die out" }}"
    />
  }
}

// The keyboard has the slider, so Tab passes these by.
view Mark(month: Int, label: Str, ...button) {
  <button
    class="plain mark"
    tabindex="-1"
    aria-label={label}
    data-tip={label}
    style.left="{F64(month) * 100.0 / F64(game.last_month)}%"
    on.click={game.go_to(month)}
    ...
  ></button>
}
