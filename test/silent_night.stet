// Plays a night with nothing printed. The scripts here share this with the tests in src/.
import /src/apollo
import /src/memory { Memory }
import /src/night { Night }
import /src/route { Order, Route }
import /src/style { Style }
import /src/terrain { Footpath, Land }

// Hermes drives the trail and then hides, and Apollo looks wherever `choose_path` says.
pub fn play_hour(edit game: Night, trail: Route, choose_path: fn(Night) -> Footpath) {
  move = trail.moves.first_where(each => each.hour == game.trail.hour + 1)

  // allow(slow-guard): each order is checked just once.
  game.pass_hour(if move is some(made) { :drive(made.to, made.gait) } else { Order.wait })
  if game.notes.may_look() { _ = game.look(choose_path(game)) }
}

// Returns the night at dawn.
pub fn play(
  land: Land,
  trail: Route,
  remembered: [Style],
  choose_path: fn(Night) -> Footpath,
) -> Night {
  var game = Night(land, Memory(land, remembered))
  while not game.is_dawn() { play_hour(edit game, trail, choose_path) }
  game
}

pub fn against_computer(land: Land, trail: Route, remembered: [Style] = []) -> Night {
  play(land, trail, remembered, game => apollo.choose_path(game.notes))
}
