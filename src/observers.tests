import ./games { square_named }

test "an observer has three stations, on different squares of land" {
  var ann = Observer("key")
  expect ann.plant(square_named("A1")) fails :at_sea(_)
  for name in ["I5", "N11", "F16"] { ann.plant(square_named(name)) }
  expect ann.plant(square_named("I5")) fails :already_planted(_)
  expect ann.plant(square_named("T4")) fails :no_spare_station

  expect ann.lift(square_named("T4")) fails :no_station(_)
  ann.lift(square_named("N11"))
  ann.plant(square_named("T4"))
  expect ann.stations == ["I5", "F16", "T4"].map(name => square_named(name))
}
