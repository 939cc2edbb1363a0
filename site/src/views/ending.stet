// The card that ends a crossing. It isn't modal, so the player can still look over what they built.
import ../game
import ../words
import ./almanac
import ./crossings { Stars }

pub view Ending() {
  match game.sea.outcome() {
    :under_way => return
    :won => <Victory key={game.voyage.chapter}/>
    :lost(species) => <section class="ending" role="alert">
      <h2>"The {species.name} have died out"</h2>
      <p>{words.cause_of_loss(game.sea.family, species)}</p>
      <div class="row">
        <button class="primary" on.click={game.rewind()}>
          "Go back {game.months_to_rewind} months"
        </button>
        <button on.click={game.ask_to_start_over()}>"Try again"</button>
      </div>
    </section>
  }
}

view Victory() {
  (sea, chapter) = (game.sea, game.voyage.chapter)
  used = game.voyage.score() else return

  <section class="ending" role="alert">
    <h2>"Everyone is across" <Stars count={chapter.stars(used)}/></h2>
    <p>
      "{sea.family.colonies.size} colonies ate {sea.larder.eaten} portions in {sea.month()} months. "
      "You used {used} pieces, and par is {chapter.par}."
    </p>
    <div class="row">
      if chapter.next() is some(next) {
        <button class="primary" on.click={game.open(next)}>"On to {next.title}"</button>
      }
      if not almanac.shows_family_tree {
        <button on.click={almanac.toggle_family_tree()}>"See the family tree"</button>
      }
      <button on.click={game.ask_to_start_over()}>"Play again"</button>
    </div>
  </section>
}
