// The computer's Hermes. He plays at random, since any habit would be one for Apollo to learn.
import random
import ./route { Gait, Order, Route }
import ./style { Style }
import ./terrain { Land, Place }

// Until this hour he keeps moving if he can, or Apollo would have all night to study a short trail.
const earliest_rest_hour = 8

// On a first night he wanders, an hour at a time. On later ones he has a whole trail planned.
pub type Hermes = wanderer(rng: random.Rng) | follower(plan: Route)

// Stream 0 of the seed makes the map.
pub fn Hermes.new(seed: u64) -> Hermes { :wanderer(random.stream(seed, 1)) }

// The seed is the one that made tonight's map. He's told nothing of how earlier nights went.
pub fn Hermes.for_night(night: Int, seed: u64, land: Land) -> Hermes {
  claim if night == 1 { result == Hermes(seed) and result is :wanderer(_) }

  if night == 1 { return Hermes(seed) }

  var rng = random.stream(seed, night)
  :follower(draw_trail(edit rng, route.all_by_hour(land)[route.last_hour]))
}

// The style is drawn first, so that one with few trails is as likely as one with thousands.
fn draw_trail(edit rng: random.Rng, trails: [Route]) -> Route {
  allowed = Style.all.filter(style => trails.any(trail => Style.of(trail) == style))
  style = rng.choice(allowed) else panic("a cave can be reached from the Meadow")
  rng.choice(trails.filter(trail => Style.of(trail) == style)) else panic("that style has a trail")
}

pub fn Hermes.choose_order(edit self, land: Land, trail: Route) -> Order {
  proved require trail.hour < route.last_hour and trail.can_hide_by_dawn(land)
  claim trail.refusal(land, result) is none

  // A wanderer stays one, and a follower keeps his plan.
  claim if old self is :wanderer(_) { self is :wanderer(_) } else { self == old self }

  // A wanderer waits before hour 8 only when he can't set out.
  claim if self is :wanderer(_) and result == :wait and trail.hour + 1 < 8 {
    every to: Place, gait: Gait { trail.refusal(land, :drive(to, gait)) is not none }
  }

  legal = trail.legal_orders(land)
  match edit self {
    :wanderer(rng) => wander(edit rng, legal, trail.hour + 1)
    :follower(plan) => follow(plan, legal, trail.hour + 1)
  }
}

fn wander(edit rng: random.Rng, legal: [Order], hour: Int) -> Order {
  drives = legal.filter(order => order != :wait)
  orders = if hour < earliest_rest_hour and not drives.is_empty() { drives[..] } else { legal }
  orders[rng.below(orders.size)]
}

fn follow(plan: Route, legal: [Order], hour: Int) -> Order {
  move = plan.moves.first_where(each => each.hour == hour)
  planned = if move is some(made) { :drive(made.to, made.gait) } else { Order.wait }
  legal.first_where(order => order == planned) else panic("the plan keeps to the rules")
}
