import ./fixtures { back, route_of, sample_land, walk }
import ./route { Order }

// The style of a route in each hour, if the herd follows these orders and then hides until dawn.
fn styles_by_hour(orders: [Order]) -> List<Style> {
  whole_night = orders + List.filled(10 - orders.size, Order.wait)
  List.filled_by(10, i => Style.of(route_of(whole_night[..i + 1])))
}

fn style_at_dawn(orders: [Order]) -> Style { styles_by_hour(orders)[9] }

test "a trail is early if it hides by hour 5, midway in hour 6 or 7, and otherwise late" {
  to_briar: List<Order> = [walk('H'), walk('C'), walk('B')]
  expect style_at_dawn(to_briar + [walk('A')]) == :early_forward
  expect style_at_dawn(to_briar + [back('A')]) == :midway_backward

  to_juniper: List<Order> = [walk('N'), walk('I'), walk('D'), walk('E'), walk('J')]
  expect style_at_dawn(to_juniper + [walk('O')]) == :midway_forward
  expect style_at_dawn(to_juniper + [back('O')]) == :late_backward
  expect style_at_dawn(to_juniper + [walk('O'), walk('T'), walk('Y')]) == :late_forward
}

test "a route is forward until it backs, and late until it has spent an hour in hiding" {
  expect styles_by_hour([walk('N'), back('O')])[..4]
    == [:late_forward, :late_backward, :late_backward, :early_backward]
  expect styles_by_hour([walk('N'), walk('O')])[..3]
    == [:late_forward, :late_forward, :early_forward]
}

fn style_if_hidden(orders: [Order]) -> Style? { Style.if_hidden(sample_land(), route_of(orders)) }

test "hiding gives a style only to a herd that has just reached a cave, before dawn" {
  expect style_if_hidden([walk('N'), back('O'), :wait]) == :early_backward
  expect style_if_hidden([]) is none and style_if_hidden([walk('N')]) is none
  expect style_if_hidden([walk('N'), back('O')]) is none
  expect style_if_hidden([walk('N'), walk('O'), :wait]) is none

  nine_hours: List<Order> = "HCBAFKLQP".char_list().map(walk)
  expect style_if_hidden(nine_hours) == :late_forward
  expect style_if_hidden(nine_hours + [:wait]) is none
}

expect Style.all.size == style_count
