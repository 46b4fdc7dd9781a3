// What naming the outputs leaves as it was.
part of naming

pub proof fn names_keep_the_machines(plain: Flow, names: [Text], kind: Kind) {
  claim if apply(plain, names) returns named {
    named.network.all_of(kind) == plain.network.all_of(kind)
  }

  if apply(plain, names) returns named {
    kinds_keep_their_places(named.network, plain.network, kind)
  }
}

pub proof fn names_keep_the_safe_rate(plain: Flow, names: [Text]) {
  claim if apply(plain, names) returns named
      and safe_rate(plain) returns some(plain_rate)
      and safe_rate(named) returns named_rate {
    named_rate is some(rate) and is_same_number(rate, plain_rate)
  }

  if apply(plain, names) returns named
      and safe_rate(plain) returns some(a)
      and safe_rate(named) returns some(b) {
    // Each rate is safe for both networks, so neither is higher.
    prove every belt in plain.network.belts { not overloads(plain, belt, a) }
    prove every belt in named.network.belts { not overloads(named, belt, b) }
  }
}

proof fn kinds_keep_their_places(a: Network, b: Network, kind: Kind) {
  require a.differs_only_in_names(b)
  claim a.positions_of(kind) == b.positions_of(kind)
}
