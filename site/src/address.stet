// What the page's address asks for, and how the player came to it.
import browser
import router
import ./rules/destination { Address }
import ./rules/kept { Entry }
import ./scores

pub live current = Address(router.query("farm") else "")

// An address that names no farm leads to the one that the tour had got to when the page opened.
pub var home = scores.logbook.resume_at()

// An arrival is by a link or a new address, which may have been on another site. A browser that
// doesn't say is taken to have reloaded the page, since that loses no game.
pub fn how_opened() -> Entry {
  if not window.supports("navigation") { return :reload }
  if window.navigation.activation?.navigation_type == :push { :arrival } else { :reload }
}
