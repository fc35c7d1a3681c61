fn with_rows(rows: Str) -> Soils {
  parse(
    "\u{feff}code,name,unit_weight,weak_cohesion,strong_cohesion,weak_friction,strong_friction,"
      + "weak_conductivity,strong_conductivity\r\n{rows}"
  )
}

fn refusal(rows: Str) -> Text {
  _ = with_rows(rows) catch e { return e.message }
  "accepted"
}

test "each row gives a weak and a strong soil" {
  strengths = with_rows("7,arena eólica,18,0,2.5,30,34,5,20").strengths
  expect strengths.under(:weak) == [Strength(0.0, 30.0, 18.0, 5.0)]
  expect strengths.under(:strong) == [Strength(2.5, 34.0, 18.0, 20.0)]
}

test "a code that the table lacks is missing data" {
  soils = with_rows("7,sand,18,0,2,30,34,5,20\n0,clay,17,4,9,20,26,0.1,1")
  var unlisted = Set<Code>()
  expect soils.look_up(runs.of([layer.no_code, 0, 0, 3, 3, 7, layer.no_code]), edit unlisted)
    == runs.of([no_soil, 1, 1, no_soil, no_soil, 0, no_soil])
  expect unlisted == Set.of([3])
}

test "a table that can't be right is refused" {
  expect refusal("") == "it must list from 1 to 65535 soils"
  expect refusal("7,,18,0,2,30,34,5,20\n7,,18,0,2,30,34,5,20") == "soil 7 is listed twice"
  expect refusal("4294967295,,18,0,2,30,34,5,20") == "soil 4294967295: its code is too large"
  expect refusal("7,,18,3,2,30,34,5,20") == "soil 7: its weak cohesion is above its strong one"
  expect refusal("7,,18,0,2,35,34,5,20") == "soil 7: its weak friction is above its strong one"
  expect refusal("7,,18,0,2,30,34,20,5").starts_with("soil 7: its weak conductivity is above")
  expect refusal("7,,1800,0,2,30,34,5,20") == "unit_weight: must be from 10 to 100 kN/m3, on line 2"
  expect refusal("7,,9.81,0,2,30,34,5,20").starts_with("unit_weight: must be from 10")
  expect refusal("7,,18,,2,30,34,5,20").contains("weak_cohesion")
}
