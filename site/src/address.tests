// However an address is mistyped, the page opens the farm that it names, or says that it names
// none.
import codec
import random
import test_tabs { css }
import ./player { has_notice, open }
import ./rules/place { Place }
import ./rules/wild { Force }
import ./words

with test_tabs

type Slip = capitalized | dropped | doubled | replaced(u8)

// Every byte is escaped, so any of them can be in the address.
fn escaped(typed: [u8]) -> Text { typed.chunks(1).map(byte => "%{codec.hex(byte)}").join("") }

fn mistyped(code: [u8], position: Int, slip: Slip) -> List<u8> {
  meant = code[position..position + 1]
  typed: List<u8> = match slip {
    :capitalized => meant.upper_ascii()
    :dropped => []
    :doubled => meant + meant
    :replaced(byte) => [byte]
  }

  concat([code[..position], typed, code[position + 1..]])
}

// Each address takes a second or two to open, so this draws just a few for each kind of slip.
test "a slip in an address never opens an unnamed farm without a word" {
  set_time_limit(2m)
  var rng = random.new(each(0..3))
  slip = each(Slip.capitalized, :dropped, :doubled, :replaced(u8(rng.below(256))))
  meant = each(Place.stop(rng.below(12)), :wild(Force.all[rng.below(3)], rng.below(100_000)))
  code = meant.code()
  typed = mistyped(code.bytes, rng.below(code.size), slip)
  named = Place.from_code(typed.utf8_lossy())
  tab = open("/?farm={escaped(typed)}")
  expect tab.texts(css("h2")) == [words.title(named else Place.stop(0))]
  expect has_notice(tab) == (named is none and not typed.is_empty())
  if slip == :capitalized { expect named == meant }
}
