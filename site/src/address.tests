// The page opens the farm or the season that its address names, or says that it names none.
import codec
import random
import test_tabs { css, role }
import ./player { crank, facings, figures, has_notice, heading, open, reload, report, visit }
import ./rules/place { Place }
import ./rules/wild { Force }
import ./words

with test_tabs

test "an address opens its wild farm" {
  tab = open("/?farm=breeze-7")
  expect heading(tab) == ["Wild farm", "Breeze 7"] and figures(tab) == ["4 of 10", "0", "2"]
}

test "capitals don't matter in a wild farm's name" {
  tab = open(each("/?farm=Gale-4821", "/?farm=GALE-4821"))
  expect heading(tab)[1] == "Gale 4821" and figures(tab) == ["4 of 14", "0", "3"]
  expect not has_notice(tab)
}

// The browser makes its farms in JavaScript, and the tests of the rules run as native code.
test "a wild farm is the same in the browser as in the tests of the rules" {
  code = each("breeze-0", "gale-4821", "tempest-99999")
  named = Place.from_code(code) else panic("{code} names no farm")
  start = named.puzzle().start.turbines
  expected = List.filled_by(start.size, i => words.facing(i, start[i].facing))
  expect facings(open("/?farm={code}")) == expected
}

test "a season's address opens its first farm, in any capitals, and never changes" {
  set_time_limit(2m)
  address = each("/?farm=season-12", "/?farm=SEASON-12")
  tab = open("/?farm=breeze-84")
  turbines = facings(tab)
  visit(tab, address)
  expect heading(tab) == ["Farm 1 of 7", "Season 12"] and figures(tab) == ["4 of 10", "0", "2"]
  expect facings(tab) == turbines and not has_notice(tab)
  crank(tab, ["D right", "A left"])
  tab.click("Next farm")
  reload(tab)
  expect heading(tab) == ["Farm 2 of 7", "Season 12"] and tab.address() == address
  expect tab.stored_keys(:local) == ["season/12"]
}

test "an address that names no farm says so, for as long as no move has been made" {
  set_time_limit(2m)
  tab = open(each("/?farm=13", "/?farm=gale-100000", "/?farm=fog-1"))
  expect heading(tab)[1] == "First Gust" and has_notice(tab)
  crank(tab, ["A left"])
  tab.hover("Undo")
  expect not has_notice(tab)
  tab.click("Undo")
  expect has_notice(tab)
}

test "an address that names no season gets the notice" {
  tab = open(each("/?farm=season-100000", "/?farm=season"))
  expect heading(tab)[1] == "First Gust" and has_notice(tab)
}

test "the notice is an alert, gives way to a preview or a hint, and goes with its address" {
  tab = open("/?farm=%FF")
  expect tab.texts(role(:alert)) == [player.notice]
  tab.hover("Crank A left")
  expect report(tab).starts_with("Crank A left: ") and not has_notice(tab)
  tab.click("Farms")
  tab.click(css(".tile[aria-current=true]"))
  tab.hover("Undo")
  expect tab.address() == "/?farm=1" and not has_notice(tab)
  tab.back()
  expect has_notice(tab)
  tab.click("Hint")
  expect report(tab).starts_with("Hint: ") and not has_notice(tab)
}

test "an address with no farm in it, or an empty one, gets no notice" {
  tab = open(each("/", "/?farm=", "/?from=fog-1"))
  expect heading(tab)[1] == "First Gust" and not has_notice(tab)
}

type Slip = capitalized | dropped | doubled | replaced(u8)

// Every byte is escaped, so any of them can be in the address.
fn escaped(typed: [u8]) -> Text { typed.chunks(1).map(byte => "%{codec.hex(byte)}").join("") }

fn mistyped(code: [u8], position: Int, slip: Slip) -> List<u8> {
  meant = code[position..position + 1]
  typed: List<u8> = match slip {
    :capitalized => meant.upper_ascii()
    :dropped => []
    :doubled => meant + meant
    :replaced(byte) => [byte]
  }

  concat([code[..position], typed, code[position + 1..]])
}

// Each address takes a second or two to open, so this draws just a few for each kind of slip.
test "a slip in an address never opens an unnamed farm without a word" {
  set_time_limit(2m)
  var rng = random.new(each(0..3))
  slip = each(Slip.capitalized, :dropped, :doubled, :replaced(u8(rng.below(256))))
  meant = each(Place.stop(rng.below(12)), :wild(Force.all[rng.below(3)], rng.below(100_000)))
  code = meant.code()
  typed = mistyped(code.bytes, rng.below(code.size), slip)
  named = Place.from_code(typed.utf8_lossy())
  tab = open("/?farm={escaped(typed)}")
  expect tab.texts(css("h2")) == [words.title(named else Place.stop(0))]
  expect has_notice(tab) == (named is none and not typed.is_empty())
  if slip == :capitalized { expect named == meant }
}
