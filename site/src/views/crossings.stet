// The dialog in which to choose a crossing.
import browser
import icons { Icon }
import widgets/dialog
import ../game
import ../paint/floor { paint_floor }
import ../paint/towns { paint_town }
import ../rules/chapters { Chapter, max_stars, story }
import ../rules/sea { Sea }

pub view Crossings(on.close) {
  <dialog.Dialog class="roomy" aria-label="Crossings" on.close={on.close()}>
    <header>
      <h2>"Crossings"</h2>
      <button class="ghost icon" aria-label="Close" on.click={on.close()}>
        <Icon name={icons.x}/>
      </button>
    </header>
    <div class="crossings">
      for chapter in Chapter.all {
        <button
          class="plain"
          id="cross-{chapter.name}"
          aria-current={chapter == game.voyage.chapter}
          on.click={
            game.open(chapter)
            on.close()
          }
        >
          <canvas
            width="500"
            height="235"
            aria-hidden="true"
            on.mount={paint_thumbnail(element, chapter)}
          ></canvas>
          <span class="title">
            <strong>{chapter.title}</strong><Stars count={game.progress.stars(chapter)}/>
          </span>
          <small>"{story(chapter)} Par is {chapter.par} pieces."</small>
        </button>
      }
    </div>
  </dialog.Dialog>
}

fn paint_thumbnail(canvas: HTMLCanvasElement, chapter: Chapter) {
  pen = canvas.get_context("2d") else return
  sea = Sea(chapter.floor())
  scale = F64(canvas.width) / F64(sea.chart.width)
  pen.scale(scale, scale)
  paint_floor(pen, sea.chart)
  for town in 0..sea.towns.size { paint_town(pen, sea, town, 0) }
}

pub view Stars(count: Int) {
  <span class="stars" role="img" aria-label="{count} of {max_stars} stars">
    for star in 1..=max_stars {
      <span class.earned={star <= count}><Icon name={icons.star}/></span>
    }
  </span>
}
