// The game that's being played.
import ./rules/game { Game }
import ./rules/tour

pub var game = Game(tour.stops[0].puzzle())
