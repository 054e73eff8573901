import big { Integer }

fn exactly(n: i128) -> Integer { Integer.from_i128(n) }

fn Wide.in_full(self) -> Integer { exactly(@high).mul(exactly(base)).add(exactly(@low)) }

// These are on both sides of each carry.
const edges: [i128; 7] = [0, 1, half_base - 1, half_base, half_base + 1, base / 3, base - 1]

test "wide arithmetic agrees with big integers" {
  (a, b) = (each(edges), each(edges))
  expect product(a, b).in_full() == exactly(a).mul(exactly(b))

  (x, y) = (Wide.square(a), Wide.square(-b))
  expect y.in_full() == exactly(b).pow(2)
  expect x.plus(y).in_full() == x.in_full().add(y.in_full())
  expect x.plus(y).minus(y) == x
  expect x.times(100).in_full() == x.in_full().mul_int(100)
  expect x.is_below(y) == (a < b)
}
