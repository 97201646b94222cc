fn grid_file(stations: Str, nominal_hz: Int = 50) -> Text {
  `{"nominal_hz":`
    + "{nominal_hz}"
    + `,"reports_per_second":50,"wait_ms":100,"stations":[`
    + stations
    + "]}"
}

test "a grid file lists its stations" {
  grid = json.decode<Grid>(grid_file(`{"id":7,"name":"north"},{"id":3,"name":"south-2"}`))
  expect grid.stations == [Station { id: 7, name: "north" }, Station { id: 3, name: "south-2" }]
}

test "stations that can't be told apart are refused" {
  stations = each(
    "",
    `{"id":1,"name":"a"},{"id":1,"name":"b"}`,
    `{"id":1,"name":"a"},{"id":2,"name":"a"}`,
    `{"id":1,"name":""}`,
    `{"id":1,"name":"a b"}`,
  )
  expect json.try_decode<Grid>(grid_file(stations)) is none
}

expect json.try_decode<Grid>(grid_file(`{"id":1,"name":"a"}`, nominal_hz: 55)) is none
