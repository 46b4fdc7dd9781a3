import ./flow { solve }
import ./samples { Stations, network_of }
import ./wiring

fn safe_rate_of(text: Str) -> Text? {
  safe_rate(solve(wiring.parse(text))).map(rate => rate.exact())
}

test "recirculated goods lower the safe rate" {
  rest = "split s -> b, c, m\noutput b\noutput c"
  expect safe_rate_of("input a -> b\noutput b") == "60"
  expect safe_rate_of("input a -> m\nmerge m -> s\n{rest}") == "40"
  expect safe_rate_of("capacity 10\ninput a -> m\nmerge m -> s\n{rest}") == "20/3"
  expect safe_rate_of("input a -> m\nmerge m -> s @120\n{rest}") == "60"
}

test "a slow belt sets the rate only if goods use it" {
  expect safe_rate_of("input a -> s\nsplit s -> b, c @5\noutput b\noutput c") == "10"
  expect safe_rate_of("input a -> b\noutput b\nmerge unfed -> unfed @5") == "60"
}

test "no rate is safe in a jam" { expect safe_rate_of("input a -> m\nmerge m -> m") is none }

test "the safe rate fills a belt, and a little more overloads it" (stations: Stations) {
  flow = solve(network_of(stations))
  expect (safe_rate(flow) is none) == (flow.jams().size > 0)
  safe = safe_rate(flow) else return
  higher = safe.plus(Fraction.whole(1).over(Fraction.whole(1_000_000_000_000)))
  for belt in flow.network.belts {
    load = flow.share_on(belt).times(safe)
    capacity = belt.capacity else Fraction.whole(60)
    expect not load.is_above(capacity)
    expect strain(flow, belt, safe) == if load == capacity { :full } else { :within }
  }

  expect flow.network.belts.any(belt => strain(flow, belt, higher) == :overloaded)
}
