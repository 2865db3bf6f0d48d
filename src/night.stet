// One game as it really is: the secret trail, and the hoofprints that it has left.
import ./route { Move, Order, Route, last_hour }
import ./terrain { Land }
import ./tracks { Hoofprint }

pub type Night {
  pub readonly land: Land,
  pub readonly trail: Route,
  pub readonly ground: List<Hoofprint>,
}
  // Every hoofprint matches one recorded move, and every move has its hoofprint.
  claim @ground.size == @trail.moves.size
  claim every i in 0..@ground.size { is_print_of(@ground[i], @trail.moves[i]) }

  // No path has two sets of tracks, so none can hide another, and only one move can match it.
  claim every i in 0..@ground.size, j in 0..i { @ground[i].path() != @ground[j].path() }

  // Hermes always has a way to a cave, and at dawn the herd is in one.
  claim @trail.can_hide_by_dawn(@land)
  claim if @trail.hour == last_hour { @land.caves.has(@trail.place()) }

spec fn is_print_of(print: Hoofprint, move: Move) -> Bool {
  print.hour == move.hour
    and if move.gait == :backward {
      print.heel == move.to and print.toe == move.from
    } else {
      print.heel == move.from and print.toe == move.to
    }
}

pub fn Night.new(land: Land) -> Night {
  require Route.at_dusk().can_hide_by_dawn(land)

  Night { land, trail: Route.at_dusk(), ground: [] }
}

pub fn Night.is_dawn(self) -> Bool { @trail.hour == last_hour }

// Spends the next hour on Hermes's order.
pub fn Night.pass_hour(edit self, order: Order) {
  require @trail.refusal(@land, order) is none
  claim @trail == (old @trail).after(order)

  @trail = @trail.after(order)
  if order is :drive(_, _) {
    @ground.push(tracks.left_by(@trail.moves[@trail.moves.size - 1]))
  }
}
