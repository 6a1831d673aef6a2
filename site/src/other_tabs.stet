// Keeps the open season up to date with the steps that other tabs take in it.
import storage
import ./play
import ./shelf

// Takes up the open season as it's kept, and returns whether that was news.
pub fn catch_up() -> Bool {
  shown = play.season else return false

  // Comparing the steps first saves playing them all back at each press.
  if shelf.diary_of(shown.number)?.steps == shown.steps { return false }
  latest = shelf.fetch(shown.number)
  if latest.steps == shown.steps { return false }
  play.begin(:season(latest))
  true
}

live watcher = storage.watch(shelf.key_prefix, on.outside_change: _ = catch_up())

// A browser may freeze a page that's left, and bring it back for Back. It hears nothing meanwhile.
task catch_up_on_return {
  loop {
    await Window.wait_for(["pagehide"])
    await Window.wait_for(["pageshow"])
    _ = catch_up()
  }
}
