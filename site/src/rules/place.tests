// People share addresses, and scores are filed under them, so each has to go on opening the same
// farm. If one of these tests fails, it's the code that needs mending.
import codec
import sha256 { sha256 }
import ./sketches { drawn }

fn opened_by(code: Str) -> Text {
  place = Place.from_code(code) else panic("{code} names no farm")
  puzzle = place.puzzle()
  "{drawn(puzzle.start)} par {puzzle.par()}"
}

test opened_by {
  "1"             => "...7/..1.7/.1...7/1.....7 par 1"
  "2"             => "..2/.1.6/1...6/...2.7 par 2"
  "3"             => "..7.1/.1.0.7/1.0.7.7/...7 par 2"
  "4"             => "...1/..2.7/.1.7.7/1.0.0.7 par 2"
  "5"             => "..3...0/.1.6.7.0/1.1...7.7/.0.....0 par 3"
  "6"             => "...0/..2.7/.2...7/..6.0/...7 par 2"
  "7"             => "..2...7/.1.6.1.7/..1.7.0/...2.6/....0 par 3"
  "8"             => "0.7.1.7.0/.1.0.0.7/..1.1.0/...2.0 par 3"
  "9"             => "..7.7.7/.1.0.7.7/1.0...7.7/.0.7.2.7/..1.0.0 par 4"
  "10"            => "....2/...1.6/..2.7.6/.2.1.1.7/1.2.0.6.7 par 4"
  "11"            => ".0.7.7.1/..1.7.0/...1.7/..2.2.7/.1.1.6.7 par 4"
  "12"            => "..7.2.7/.1.1.7.7/1.1.0.7.7/.1.7.7.7/..2.0.0 par 5"
  "breeze-0"      => "0.1...0/...0/0.2.7.0/.2...7 par 2"
  "gale-4821"     => "..2.1.0.0/.1.7.7.0/....7.7.0/.1...7.7 par 3"
  "tempest-99999" => "0.0.1.6/.0.1.1/..1...7.0/.1...2.7/2.7.2.7.7 par 4"
}

test "the number of tries is as it was, since one fewer or one more would change these" {
  expect opened_by("breeze-59") == "....7/...2.7/0.1.7.7/.1.0.0 par 2"
  expect opened_by("breeze-564") == "..7.1/...0.7/0.2.0.7/.2...0 par 2"
}

// A small change to how farms are drawn or chosen alters only some of them. slow/wild_farms.stet
// does this for every seed.
test "a hundred wild farms of each size are as they were" {
  set_time_limit(2m)
  (force, digest) = each(
    ("breeze", "8265398759dd2ba5"),
    ("gale", "7a6dab4c835e6bcc"),
    ("tempest", "5ab99556e9686b74"),
  )

  farms = List.filled_by(100, i => opened_by("{force}-{i * 1009}"))
  expect codec.hex(sha256(farms.join("\n"))[..8]) == digest
}
