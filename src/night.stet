// One game as it really is: the secret trail, the hoofprints that it has left, and what Apollo
// has made of them.
import ./memory { Memory }
import ./notebook { Notebook }
import ./route { Move, Order, Route, last_hour }
import ./terrain { Footpath, Land, Place }
import ./tracks { Clue, Hoofprint }

pub type Night {
  pub readonly land: Land,
  pub readonly trail: Route,
  pub readonly ground: List<Hoofprint>,
  pub readonly notes: Notebook,
}
  // The true route is always among those that Apollo still considers possible.
  claim @notes.routes.has(@trail)
  claim @notes.land == @land and @notes.hour == @trail.hour

  // Every hoofprint matches one recorded move, and every move has its hoofprint.
  claim @ground.size == @trail.moves.size
  claim every i in 0..@ground.size { is_print_of(@ground[i], @trail.moves[i]) }

  // No path has two sets of tracks, so none can hide another, and only one move can match it.
  claim every i in 0..@ground.size, j in 0..i { @ground[i].path() != @ground[j].path() }

  // The herd keeps to the map's paths, and Hermes pays for a last backward stretch before dawn.
  claim every move in @trail.moves { @land.paths.has(move.path()) }
  claim every move in @trail.moves {
    if move.gait == :backward { move.hour < last_hour }
  }

  // He never gets more walking out of the night than it has hours.
  claim @trail.hours_spent() <= 10

  // Hermes always has a way to a cave, and at dawn the herd is in one.
  claim @trail.can_hide_by_dawn(@land)
  claim if @trail.hour == last_hour { @land.caves.has(@trail.place()) }

spec fn is_print_of(print: Hoofprint, move: Move) -> Bool {
  print.hour == move.hour
    and if move.gait == :backward {
      print.heel == move.to and print.toe == move.from
    } else {
      print.heel == move.from and print.toe == move.to
    }
}

// Whatever Apollo remembers, a place that has all the weight is where the true route leads.
pub proof fn certainty_is_true(game: Night, place: Place) {
  weights = game.notes.suspicions()
  claim if weights[place] == weights.sum() { place == game.trail.place() }
}

pub fn Night.new(land: Land, memory: Memory = Memory.empty()) -> Night {
  require Route.at_dusk().can_hide_by_dawn(land)
  claim result.notes == Notebook(land, memory)

  Night { land, trail: Route.at_dusk(), ground: [], notes: Notebook(land, memory) }
}

pub fn Night.is_dawn(self) -> Bool {
  // The night is neither cut short nor drawn out.
  claim result == (@trail.hour == 10)

  @trail.hour == last_hour
}

// Spends the next hour on Hermes's order.
pub fn Night.pass_hour(edit self, order: Order) {
  require @trail.refusal(@land, order) is none
  claim @trail == (old @trail).after(order)

  // Apollo learns nothing from the order, only that time has passed.
  claim @notes == (old @notes).an_hour_later()
  claim @notes.memory == (old @notes).memory

  @notes = @notes.an_hour_later()
  @trail = @trail.after(order)
  if order is :drive(_, _) {
    @ground.push(tracks.left_by(@trail.moves[@trail.moves.size - 1]))
  }
}

// Apollo inspects a path.
pub fn Night.look(edit self, path: Footpath) -> Clue {
  proved require @notes.may_look() and @land.paths.has(path)
  claim result == tracks.inspect(@ground, path, @trail.hour)
  claim @trail == old @trail

  // He learns what's on that path, and nothing else.
  claim @notes == (old @notes).with_clue(result)

  clue = tracks.inspect(@ground, path, @trail.hour)

  // What he finds is true of the real trail, so that route stays in his notebook.
  prove clue.allows(@trail)
  @notes = @notes.with_clue(clue)
  clue
}
