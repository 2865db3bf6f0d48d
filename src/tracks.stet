// What a move leaves on the ground, and how much of that Apollo can read.
import ./route { Hour, Move, Route }
import ./terrain { Footpath, Place, path_between }

// The tracks on one path. They point from heel to toe, whichever way the herd went.
pub data Hoofprint { heel: Place, toe: Place, hour: Hour }

pub fn Hoofprint.path(self) -> Footpath {
  claim result.joins(@heel, @toe)

  path_between(@heel, @toe)
}

pub fn left_by(move: Move) -> Hoofprint {
  match move.gait {
    :forward => Hoofprint { heel: move.from, toe: move.to, hour: move.hour }
    :backward => Hoofprint { heel: move.to, toe: move.from, hour: move.hour }
  }
}

// How many hours ago the tracks may have been made.
pub table Age | least: Int | most: Int {
  fresh       | 0          | 1
  cool        | 2          | 4
  stale       | 5          | 9
}

// The same ages, as the player is told them.
spec fn Age.is_true_after(self, hours: Int) -> Bool {
  match self {
    :fresh => 0 <= hours <= 1
    :cool => 2 <= hours <= 4
    :stale => hours >= 5
  }
}

pub type Finding = bare | prints(toward: Place, age: Age)

pub data Clue { hour: Hour, path: Footpath, finding: Finding }

// Whether Apollo would have found this clue, had the herd taken this route.
pub fn Clue.allows(self, candidate: Route) -> Bool {
  claim result == match @finding {
    :bare => every move in candidate.moves {
      if @path.joins(move.from, move.to) { move.hour > @hour }
    }
    :prints(toward, age) => any move in candidate.moves {
      @path.joins(move.from, move.to)
        and toward == (if move.gait == :backward { move.from } else { move.to })
        and age.is_true_after(@hour - move.hour)
    }
  }

  match @finding {
    :bare => candidate.moves.all(move => move.path() != @path or move.hour > @hour)
    :prints(toward, age) => candidate.moves.any(
      move => move.path() == @path
        and left_by(move).toe == toward
        and age.least <= @hour - move.hour <= age.most
    )
  }
}

// Returns what Apollo sees on a path at the end of this hour.
pub fn inspect(ground: [Hoofprint], path: Footpath, hour: Hour) -> Clue {
  require ground.all(print => 1 <= print.hour <= hour)
  claim result.path == path and result.hour == hour

  // The ground never lies. It's bare just when nothing is there, and otherwise Apollo sees the
  // direction of tracks that are there, and an age that's true of them.
  claim (result.finding == :bare) == every print in ground { print.path() != path }
  claim if result.finding is :prints(toward, age) {
    any print in ground {
      print.path() == path and print.toe == toward and age.least <= hour - print.hour <= age.most
    }
  }

  claim if result.finding is :prints(_, age) {
    any print in ground {
      print.path() == path and age.is_true_after(hour - print.hour)
    }
  }

  found = ground.first_where(print => print.path() == path)
    else return Clue { hour, path, finding: :bare }
  Clue { hour, path, finding: :prints(found.toe, age_after(hour - found.hour)) }
}

fn age_after(hours: Int) -> Age {
  if hours <= Age.fresh.most { :fresh } else if hours <= Age.cool.most { :cool } else { :stale }
}
