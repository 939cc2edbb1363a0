// The dialog in which to choose a crossing.
import icons { Icon }
import widgets/dialog
import ../game
import ../paint/brush { Spot, outline }
import ../rules/chapters { Chapter, max_stars, story }

pub view Crossings(on.close) {
  <dialog.Dialog class="roomy" aria-label="Crossings" on.close={on.close()}>
    <header>
      <h2>"Crossings"</h2>
      <button class="ghost icon" aria-label="Close" on.click={on.close()}>
        <Icon name={icons.x}/>
      </button>
    </header>
    <div class="crossings">
      for chapter in Chapter.all {
        <button
          class="plain"
          id="cross-{chapter.name}"
          aria-current={chapter == game.voyage.chapter}
          on.click={
            game.open(chapter)
            on.close()
          }
        >
          <Thumbnail chapter={chapter}/>
          <span class="title">
            <strong>{chapter.title}</strong><Stars count={game.progress.stars(chapter)}/>
          </span>
          <small>"{story(chapter)} Par is {chapter.par} pieces."</small>
        </button>
      }
    </div>
  </dialog.Dialog>
}

view Thumbnail(chapter: Chapter) {
  chart = chapter.chart()
  shores = chart.shores.map(shore => outline(shore.map(Spot.of))).join("")

  <svg class="thumbnail" viewBox="0 0 {chart.width} {chart.height}" aria-hidden="true">
    <path d={shores} fill="#1c1544" fill-rule="evenodd" stroke="#7d6ac0" stroke-width="6"/>
    <path
      d="M{chart.canyon.x - 50} {chart.canyon.y}l110 -190v-900h300v2180h-300v-900Z"
      fill="#14584e"
    />
    for i, (_, at) in chart.wreckage key i { <circle cx={at.x} cy={at.y} r="16" fill="#6f8aa3"/> }
    <ellipse cx={chart.whale.x} cy={chart.whale.y} rx="70" ry="26" fill="#efe6cf"/>
  </svg>
}

pub view Stars(count: Int) {
  <span class="stars" role="img" aria-label="{count} of {max_stars} stars">
    for star in 1..=max_stars {
      <span class.earned={star <= count}><Icon name={icons.star}/></span>
    }
  </span>
}
