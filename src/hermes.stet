// The computer's Hermes. He wanders at random, since any plan would be one for Apollo to learn.
import random
import ./route { Gait, Order, Route }
import ./terrain { Land, Place }

// Until this hour he keeps moving if he can, or Apollo would have all night to study a short trail.
const earliest_rest_hour = 8

pub type Hermes { rng: random.Rng }

// Stream 0 of the seed makes the map.
pub fn Hermes.new(seed: u64) -> Hermes { Hermes { rng: random.stream(seed, 1) } }

pub fn Hermes.choose_order(edit self, land: Land, trail: Route) -> Order {
  proved require trail.hour < route.last_hour and trail.can_hide_by_dawn(land)
  claim trail.refusal(land, result) is none

  // Before hour 8, he waits only when he can't set out.
  claim if result == :wait and trail.hour + 1 < 8 {
    every to: Place, gait: Gait { trail.refusal(land, :drive(to, gait)) is not none }
  }

  legal = trail.legal_orders(land)
  drives = legal.filter(order => order != :wait)
  orders = if trail.hour + 1 < earliest_rest_hour and not drives.is_empty() {
    drives
  } else {
    legal
  }

  orders[@rng.below(orders.size)]
}
