// Plays a night with nothing printed. The scripts here share this with the tests in src/.
import /src/apollo
import /src/memory { Memory }
import /src/night { Night }
import /src/route { Order, Route, last_hour }
import /src/style { Style }
import /src/terrain { Footpath, Land }

// Hermes drives the trail and then hides, and Apollo looks wherever `choose_path` says. Returns the
// night at dawn.
pub fn play(
  land: Land,
  trail: Route,
  remembered: [Style],
  choose_path: fn(Night) -> Footpath,
  after_hour: fn(Night) = do_nothing,
) -> Night {
  var game = Night(land, Memory(land, remembered))
  for hour in 1..=last_hour {
    move = trail.moves.first_where(each => each.hour == hour)

    // allow(slow-guard): each order is checked just once.
    game.pass_hour(if move is some(made) { :drive(made.to, made.gait) } else { Order.wait })
    if game.notes.may_look() { _ = game.look(choose_path(game)) }
    after_hour(game)
  }

  game
}

pub fn do_nothing(_game: Night) {}

pub fn against_computer(land: Land, trail: Route, remembered: [Style] = []) -> Night {
  play(land, trail, remembered, game => apollo.choose_path(game.notes))
}
