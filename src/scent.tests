fn smith_on(spot: Spot) -> Scents {
  Scents().after([Source { onto: spot, cause: :visit(:smith) }], 0)
}

test "a visit leaves the visitor's scent, and nobody else's" {
  scents = smith_on(:ground(:green))
  expect scents.traces.keys() == [(Spot.ground(:green), Person.smith)]
  expect scents.strength(:ground(:green), :smith) == full_strength
}

test "after an hour the ground remembers him, and the air doesn't" {
  var ground = smith_on(:ground(:green)), air = smith_on(:air(:green))
  for minute in 1..=60 {
    ground = ground.after([], minute)
    air = air.after([], minute)
  }

  expect 700_000 < ground.strength(:ground(:green), :smith) < 750_000
  expect air.traces.is_empty()
}

test "a scent rubs off more weakly at each remove" {
  onto_pump = Source { onto: :thing(:pump), cause: :contact(:coat(:smith)) }
  onto_baker = Source { onto: :coat(:baker), cause: :contact(:thing(:pump)) }
  scents = smith_on(:coat(:smith)).after([onto_pump], 1).after([onto_baker], 2)
  expect scents.strength(:thing(:pump), :smith) == 598_800
  expect scents.trace(:coat(:baker), :smith)
    == Trace { strength: 360_000, laid: 2, cause: :contact(:thing(:pump)) }
}

test "a breeze carries a scent one place a minute" {
  wind = [
    Source { onto: :air(:green), cause: :breeze(:air(:forge)) },
    Source { onto: :air(:bakery), cause: :breeze(:air(:green)) },
  ]
  first = smith_on(:air(:forge)).after(wind, 1)
  expect first.strength(:air(:green), :smith) == 400_000
  expect first.strength(:air(:bakery), :smith) == 0
  expect first.after(wind, 2).strength(:air(:bakery), :smith) == 160_000
}

test "two things that rub together can't keep a scent alive between them" {
  rubbing = [
    Source { onto: :thing(:pump), cause: :contact(:thing(:cart)) },
    Source { onto: :thing(:cart), cause: :contact(:thing(:pump)) },
  ]
  spot = each(Spot.thing(:pump), :thing(:cart))
  var scents = smith_on(:thing(:pump)).after(rubbing, 1)
  for minute in 2..200 {
    next = scents.after(rubbing, minute)
    expect next.strength(spot, :smith) < scents.strength(spot, :smith)
    scents = next
  }
}
