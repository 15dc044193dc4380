// What the yard does by itself. Its time goes by in beats, which stop while the server is down.
import random
import ./pieces { Piece }
import ./quarry { Origin }
import ./state { State }
import ./stone { Boulder }

const max_boulders = 3
const beats_between_arrivals = 15

// `seed` decides what's inside a boulder that arrives, so players mustn't be able to guess it.
pub fn beat(edit state: State, seed: u64) {
  if state.beats_to_arrival > 0 { state.beats_to_arrival -= 1 }
  if state.beats_to_arrival == 0 and state.boulders.size() < max_boulders {
    receive_boulder(edit state, seed)
    state.beats_to_arrival = beats_between_arrivals
  }
}

fn receive_boulder(edit state: State, seed: u64) {
  var rng = random.new(seed)
  origin = Origin.all[rng.below(Origin.all.size)]
  boulder = state.add_boulder(Boulder(quarry.dig(origin, edit rng)))
  id = state.add_piece(Piece.uncut(boulder, origin))
  state.news.tell(:everyone, "#{id} arrives, a {origin.name} boulder: {origin.reputation()}.")
}
