// The game that's being played, and everything that the player can do to it.
import widgets/dialog
import widgets/toasts
import ./draft { Draft, Subject }
import ./rules/chapters { Chapter }
import ./rules/currents { Luck }
import ./rules/larder { Kind }
import ./rules/logbook { Change }
import ./rules/point { Point }
import ./rules/sea { Refusal }
import ./rules/voyage { Voyage, replay }
import ./saving { saved_games }
import ./sound
import ./words

const seconds_per_month = 0.75
const fast_pace = 3.0
pub const months_to_rewind = 6

// A game that damage has started afresh needs its luck saved, like any other.
live saved = saved_games(on.outside_change: follow_other_tab(), on.damaged: save())

pub live progress = @saved.progress

pub var voyage = take_up(@progress.current)
pub live sea = @voyage.sea
pub live plan = @voyage.plan
pub live forecast = @voyage.forecast()
pub live last_month = @forecast.last_month()
pub live is_over = @sea.outcome() != :under_way

pub var is_playing = false
pub var is_fast = false

// How much of this month has gone by, from 0 to 1. Only the picture uses it.
pub var phase = 0.0

// The kind of piece that the next click drops.
pub var held = Kind.skull

// The number of the colony whose ancestry is lit up.
pub var traced: Size? = none

pub fn trace_ancestry(colony: Size?) { @traced = colony }

// A draft names a piece or a town by its number, so any other move drops it.
pub var draft: Draft? = none

pub fn start_draft(subject: Subject) {
  pause()
  if @draft?.subject != subject { @draft = Draft { subject } }
}

pub fn cancel_draft() { @draft = none }

pub fn propose(change: Change?) { @draft = @draft.map(it => Draft { ..it, change }) }

pub fn hold(kind: Kind) {
  @held = kind
  @draft = none
}

// A click on the seafloor drops a piece, unless there's a draft.
pub fn choose_place(place: Point) {
  subject = @draft?.subject else return drop_piece(place)
  change = subject.moved_to(place) else return
  propose(none)
  _ = @voyage.revised(change) catch refusal { return say_why(refusal) }
  propose(change)
}

fn drop_piece(place: Point) {
  if @is_over { return }
  _ = @voyage.lay(@held, place) catch refusal { return say_why(refusal) }
  sound.thud()
  save()
}

pub fn revise(change: Change) {
  jump_to(@voyage.revised(change) catch refusal { return say_why(refusal) })
}

fn say_why(refusal: Refusal) {
  toasts.show(words.explain(refusal, @held), kind: :warning, duration: 3s)
}

fn save() { @saved.keep(@voyage) }

// Any jump in time leaves the sea paused, so that the player can take stock.
fn show(take other: Voyage) {
  @voyage = other
  @traced = none
  @draft = none
  @phase = 0.0
  @is_playing = false
}

fn jump_to(take other: Voyage) {
  show(other)
  save()
}

// A tab that fell behind would save its old game over the newer one. If the save has been cleared
// or damaged there's nothing to follow, and this tab's game is all that's left.
fn follow_other_tab() {
  latest = @progress.logbook(@voyage.chapter) else return
  if latest != @voyage.logbook() { show(replay(latest)) }
}

// This is the only place where luck is drawn, so nothing that's done in a game can change it.
fn new_game(chapter: Chapter) -> Voyage { Voyage(chapter, Luck(Random.below(Luck.max_value()))) }

// Each crossing is taken up where it was left.
fn take_up(chapter: Chapter) -> Voyage {
  replay(@progress.logbook(chapter) else return new_game(chapter))
}

pub fn open(chapter: Chapter) { jump_to(take_up(chapter)) }
pub fn start_over() { jump_to(new_game(@voyage.chapter)) }
pub fn undo() { jump_to(@voyage.undone() else return) }
pub fn redo() { jump_to(@voyage.redone() else return) }
pub fn go_to(month: Int) { jump_to(@voyage.in_month(month)) }
pub fn rewind() { go_to(@sea.month() - months_to_rewind) }

pub action ask_to_start_over() {
  skip if running

  pause()
  detail = "Every piece goes back in the cargo. You keep your stars."
  if await dialog.confirm(
    "Start this crossing over?",
    detail: detail,
    accept: "Clear the floor",
    is_destructive: true,
  ) {
    start_over()
  }
}

pub fn pause() { @is_playing = false }

pub fn toggle_play() {
  @is_playing = not @is_playing and not @is_over
  @draft = none
}

pub fn toggle_pace() { @is_fast = not @is_fast }

pub fn step() {
  @is_playing = false
  @draft = none
  @phase = 0.0
  pass_month()
}

fn pass_month() {
  first_newcomer = @sea.family.colonies.size
  laid_before = @sea.laid.size
  @voyage.advance_to(@sea.month() + 1)
  if @sea.laid.size > laid_before { sound.thud() }
  for number in first_newcomer..@sea.family.colonies.size {
    sound.chime(@sea.family.colonies[number].species, @sea.family.ancestry(number).size)
  }

  save()
  if @is_over {
    @is_playing = false
    @phase = 0.0
  }
}

task keep_time {
  run while @is_playing

  var last_frame = await Window.next_frame()
  loop {
    now = await Window.next_frame()

    // A hidden tab gets no frames, and nobody should starve while the player is away.
    seconds = min(now - last_frame, 250.0) / 1000.0
    last_frame = now
    @phase += seconds / seconds_per_month * (if @is_fast { fast_pace } else { 1.0 })
    if @phase >= 1.0 {
      @phase -= 1.0
      pass_month()
    }
  }
}
