// The seasons that the browser keeps. Each has a key of its own, so that damage to one, or a tab
// that's playing it, can't touch another.
import json
import storage
import ./rules/diary { Diary }
import ./rules/season { Season, SeasonNumber }

pub const key_prefix = "season/"

fn key_of(number: SeasonNumber) -> Text { "{key_prefix}{number}" }

// A text that couldn't be stored stands in for the one that it was to replace, while that's there.
data Unstored { text: Text, in_place_of: Text? }

var unstored = Map<Text, Unstored>()

fn text_at(key: Str) -> Text {
  stored = Storage.get(:local, key)
  if @unstored.get(key) is some(held) and held.in_place_of == stored { return held.text }
  stored else ""
}

pub fn diary_of(number: SeasonNumber) -> Diary? { Diary.read(text_at(key_of(number)), number) }

pub fn fetch(number: SeasonNumber) -> Season { diary.resume(number, text_at(key_of(number))) }

pub fn played() -> Set<SeasonNumber> {
  keys = Storage.keys(:local) + @unstored.keys()
  Set.of(keys.filter_map(key => SeasonNumber.of(try (try key.strip_prefix(key_prefix)).to_int())))
}

pub fn diaries() -> List<Diary> {
  var found = List<Diary>()
  for number in played() {
    if diary_of(number) is some(kept) { found.push(kept) }
  }

  found
}

pub fn store(season: Season) {
  claim before Storage.set(area, name, _) { area == :local and name == "season/{season.number}" }

  (key, text) = (key_of(season.number), json.encode(Diary.of(season, diary.next_turn(diaries()))))
  if Storage.set(:local, key, text) {
    _ = @unstored.swap_remove(key)
  } else {
    @unstored[key] = Unstored { text, in_place_of: Storage.get(:local, key) }
  }
}

// Warns once each time that a season begins to go unstored.
pub view Warnings() {
  for name, held in @unstored key (name, held.in_place_of else "") {
    <DoomedWrite text={held.text}/>
  }
}

// This write is meant to fail. The warning that changes couldn't be saved is Stet's own, and only a
// slot's failed write brings it up. So the text that has just found no room is written to a slot,
// where it takes more room still, being quoted and under a longer key. Nothing reads that slot.
view DoomedWrite(text: Str) {
  live overflow = storage.slot("unstored_season", Text(""))

  task write { @overflow.set(text) }
}
