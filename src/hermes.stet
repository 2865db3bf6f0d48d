// The computer's Hermes. He plays at random, since any habit would be one for Apollo to learn.
import random
import ./route { Gait, Order, Route }
import ./style { Style }
import ./terrain { Land, Place }

// Until this hour he keeps moving if he can, or Apollo would have all night to study a short trail.
const earliest_rest_hour = 8

// On a first night he wanders, an hour at a time. On later ones he has a whole trail planned.
pub type Hermes { rng: random.Rng, pub readonly plan: Route? = none }

// Stream 0 of the seed makes the map.
pub fn Hermes.new(seed: u64) -> Hermes { Hermes { rng: random.stream(seed, 1) } }

// The seed is the one that made tonight's map. He's told nothing of how earlier nights went.
pub fn Hermes.for_night(night: Int, seed: u64, land: Land) -> Hermes {
  claim if night == 1 { result == Hermes(seed) and result.plan is none }

  if night == 1 { return Hermes(seed) }

  var rng = random.stream(seed, night)
  plan = draw_trail(edit rng, route.all_by_hour(land)[route.last_hour])
  Hermes { rng, plan }
}

// The style is drawn first, so that one with few trails is as likely as one with thousands.
fn draw_trail(edit rng: random.Rng, trails: [Route]) -> Route {
  allowed = Style.all.filter(style => trails.any(trail => Style.of(trail) == style))
  style = rng.choice(allowed) else panic("a cave can be reached from the Meadow")
  rng.choice(trails.filter(trail => Style.of(trail) == style)) else panic("that style has a trail")
}

pub fn Hermes.choose_order(edit self, land: Land, trail: Route) -> Order {
  proved require trail.hour < route.last_hour and trail.can_hide_by_dawn(land)
  claim trail.refusal(land, result) is none

  // With no plan, he waits before hour 8 only when he can't set out.
  claim @plan == old @plan
  claim if @plan is none and result == :wait and trail.hour + 1 < 8 {
    every to: Place, gait: Gait { trail.refusal(land, :drive(to, gait)) is not none }
  }

  legal = trail.legal_orders(land)
  if @plan is some(plan) {
    planned = order_in_hour(plan, trail.hour + 1)
    return legal.first_where(order => order == planned) else panic("the plan keeps to the rules")
  }

  drives = legal.filter(order => order != :wait)
  orders = if trail.hour + 1 < earliest_rest_hour and not drives.is_empty() {
    drives
  } else {
    legal
  }

  orders[@rng.below(orders.size)]
}

fn order_in_hour(plan: Route, hour: Int) -> Order {
  move = plan.moves.first_where(each => each.hour == hour) else return :wait
  :drive(move.to, move.gait)
}
