// The game that a tab keeps through a reload, and what the page opens with.
import json
import ./address
import ./play
import ./rules/kept { Entry, Kept, open_at }
import ./rules/outing { Outing }
import ./rules/visit { Visit }
import ./shelf

const game_key = "game"

// What the address names, with whatever has been kept of it.
pub fn recall(entry: Entry) -> Outing {
  if address.current.destination is some(:season(number)) { return :season(shelf.fetch(number)) }
  left = json.try_decode<Kept>(Storage.get(:tab, game_key) else "")
  :farm(open_at(address.current, address.home, left, entry))
}

// It runs as the page opens too, which drops a game that was kept for another farm.
task keep_each_change {
  restart on play.outing, address.current

  keep_or_drop()
}

// A browser may freeze a page that's left, and bring it back for Back with its game still in it. If
// another page has used the tab since, this one opens as if the player had just come to it.
task reopen_on_return {
  loop {
    await Window.wait_for(["pagehide"])
    left = Storage.get(:tab, game_key)
    await Window.wait_for(["pageshow"])
    if Storage.get(:tab, game_key) == left { continue }
    play.begin(recall(:arrival))
    keep_or_drop()
  }
}

// A season drops the tab's game, and its own farm mustn't come back as a wild one.
fn keep_or_drop() {
  shown_at = address.current.code
  if play.season is none { keep(shown_at, play.visit) } else { drop_game() }
}

// If the game can't be stored, the one that was has to go, or a reload would go back to it.
fn keep(shown_at: Str, shown: Visit) {
  claim before Storage.set(area, key, written) {
    area == :tab
      and key == game_key
      and if written is some(text) { json.spells(text, Kept.of(shown, shown_at)) }
  }

  claim after Storage.set(_, _, written) returned false {
    written is none or Storage.set(value: none) called
  }

  latest = json.encode(Kept.of(shown, shown_at))
  if not Storage.set(:tab, game_key, latest) { _ = Storage.set(:tab, game_key, none) }
}

fn drop_game() {
  claim before Storage.set(area, key, written) {
    area == :tab and key == game_key and written is none
  }

  _ = Storage.set(:tab, game_key, none)
}
