// The page's frame, its dialogs and its shortcuts.
import icons { Icon }
import widgets/shortcuts { Command }
import ./chart { Chart }
import ./countdown { Countdown }
import ./handles
import ./help { Help }
import ./panel { Panel }
import ./play
import ./rules/diary { Diary }
import ./rules/game { Game }
import ./rules/kept
import ./rules/outing { Outing }
import ./rules/visit { Visit }
import ./scores
import ./shelf
import ./sound { MuteButton }
import ./stage { Stage }
import ./tab_game

// These cover every handler, including any that's added later.
//
// Every step goes through one function.
claim never uses Outing.apply except [play.take_step]

// The page makes only the crank that it's previewing, apart from playing back those that were kept.
claim before play.take_step(step) {
  if step is :crank(crank) { play.previewed == crank }
}

claim never uses Game.crank except [Outing.apply, kept.open_at, Diary.played_back]

// It rewinds only once the player has been shown that they're caught, or told that it's too late.
claim before play.take_step(step) {
  if step == :rewind { play.status == :caught or play.hint == :too_late }
}

claim never uses Visit.back_to_winnable except [Outing.apply, Diary.played_back]

// It saves only the score of the game that's on show, under that game's farm.
claim before scores.save(won) { won.place == play.place and won.game == play.game }

claim never uses Storage.set except [
  scores.save,
  tab_game.keep,
  tab_game.drop_game,
  shelf.store,
  shelf.DoomedWrite,
  MuteButton,
]

// It keeps only the game that's on show, under that game's farm.
claim before tab_game.keep(_, shown) { shown.place == play.place and shown.game == play.game }

// It tries to save only when there's a score to keep, so it never warns of losing one that wasn't.
claim before scores.save(won) { won.place is :stop(_) and won.game.status() == :aligned }

// A season never changes the tour's stars, is never kept as the tab's game, and is stored only when
// it takes a step.
claim before scores.save(_) { play.season is none }
claim before tab_game.keep(_, _) { play.season is none }
claim never uses shelf.store except [play.take_step]

type Sheet = chart | help
type Shortcut = undo | restart | hint | rewind | show(Sheet)

const commands: List<Command<Shortcut>> = [
  Command { id: :undo, label: "Undo", keys: "u" },
  Command { id: :restart, label: "Restart", keys: "r" },
  Command { id: :hint, label: "Hint", keys: "h" },
  Command { id: :rewind, label: "Rewind", keys: "w" },
  Command { id: :show(:chart), label: "Farms", keys: "f" },
  Command { id: :show(:help), label: "How to play", keys: "?" },
]

var sheet: Sheet? = none
var listener = shortcuts.Listener()

fn hear_key(event: KeyEvent) {
  match @listener.press(event, commands) {
    // A key that's held down mustn't run through a season's spares.
    some(:undo | :restart | :hint | :rewind) if event.repeat and play.season is not none => {}
    some(:undo) => play.undo()
    some(:restart) => play.restart()
    some(:hint) => play.ask_for_hint()
    some(:rewind) => play.rewind()
    some(:show(chosen)) => @sheet = chosen
    none => handles.steer(event)
  }
}

view Page() {
  <main class="dark" on.keydown={hear_key(event)}>
    <Masthead/>
    <Stage/>
    <Countdown/>
    <Panel/>
    <shelf.Warnings/>
    if @sheet == :chart { <Chart on.close={@sheet = none}/> }
    if @sheet == :help {
      <Help on.close={@sheet = none}><shortcuts.Sheet commands={commands}/></Help>
    }
  </main>
}

view Masthead() {
  <header class="glass">
    <h1>"Turn Before the Squall"</h1>
    <nav>
      <button aria-label="Farms" on.click={@sheet = :chart}>
        <Icon name={icons.map}/><span>"Farms"</span>
      </button>
      <button aria-label="How to play" on.click={@sheet = :help}>
        <Icon name={icons.circle_help}/><span>"How to play"</span>
      </button>
      <MuteButton/>
    </nav>
  </header>
}
