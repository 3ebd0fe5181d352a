fn square(name: Str) -> Square { Square.parse(name) else panic("no such square") }

test "an observer has three stations, on different squares of land" {
  var ann = Observer("key")
  expect ann.plant(square("A1")) fails :at_sea(_)
  for name in ["I5", "N11", "F16"] { ann.plant(square(name)) }
  expect ann.plant(square("I5")) fails :already_planted(_)
  expect ann.plant(square("T4")) fails :no_spare_station

  expect ann.lift(square("T4")) fails :no_station(_)
  ann.lift(square("N11"))
  ann.plant(square("T4"))
  expect ann.stations == ["I5", "F16", "T4"].map(name => square(name))
}
