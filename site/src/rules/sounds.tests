import ./alignment { advance, cheapest_steps }
import ./groups { split_letters }
import ./letters { usual_groups }
import ./sides { Both }

type Sample = a | i | e | u | o | q | c | h | l | w

test "the distance is what the cheapest steps cost" (first: List<Sample>, second: List<Sample>) {
  a = sounds_of(split_letters(first.map(it => it.name).join(""), usual_groups))
  b = sounds_of(split_letters(second.map(it => it.name).join(""), usual_groups))
  var at = Both<Int> { a: 0, b: 0 }, total = 0
  for step in cheapest_steps(a, b, skip_cost, (x, y) => exchange_cost(x, y)) {
    total += if step == :both { exchange_cost(a[at.a], b[at.b]) } else { skip_cost }
    at = advance(at, step)
  }

  expect total == distance(a, b)
}
