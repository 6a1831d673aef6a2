// Going to another farm or season. The page changes its address and then follows that, so that an
// address can be shared and Back works.
import router
import ./address
import ./play
import ./rules/destination { Destination }
import ./rules/diary { first_free }
import ./rules/season { season_count }
import ./rules/visit { Visit }
import ./rules/wild { Seed }
import ./shelf

// This is a loop because `restart on` would also run as the page opens. A reload may have brought
// back a game at some farm other than the tour's next, which following would then drop.
task follow_address {
  loop {
    followed = address.current
    await until address.current != followed
    destination = address.current.destination else Destination.farm(address.home)
    if destination == play.destination { continue }
    match destination {
      :farm(place) => play.begin(:farm(Visit(place)))
      :season(number) => play.begin(:season(shelf.fetch(number)))
    }
  }
}

// Going to the farm that's open starts it afresh if its game is over, even during its last cascade.
// Going to the season that's open does nothing.
pub fn go_to(destination: Destination) {
  if destination == play.destination {
    :farm(place) = destination else return
    if play.game.status() != :playing { play.begin(:farm(Visit(place))) }
  }

  router.push("?farm={destination.code()}")
}

pub fn new_seed() -> Seed { Random.below(wild.seed_count) }

pub fn go_to_next_farm() { go_to(:farm(play.place.next(new_seed()))) }

// It does nothing once every season has been played.
pub fn go_to_new_season() {
  var taken = shelf.played()
  if play.season is some(open) { taken.add(open.number) }
  if first_free(Random.below(season_count), taken) is some(number) { go_to(:season(number)) }
}
