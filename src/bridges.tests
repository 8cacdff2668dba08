import ./shapes { shape }
import ./survey

const square = "0,0 9,0 9,9 0,9"

// A polygon has to get the same bridges in a survey as it does from its edges alone.
fn bridges_of(text: Str) -> List<Text> {
  [region] = survey.of_polygons(shape(text)).regions else panic("there's one polygon")
  expect region_within(region.edges) == region
  region.bridges.map(bridge => "{bridge.from} to {bridge.to}")
}

test "each hole gets a bridge, unless it's linked by touching" {
  expect bridges_of("{square} / 1,1 2,1 1,2 / 5,5 6,5 5,6")
    == ["[1, 1] to [0, 9]", "[5, 5] to [2, 1]"]
  expect bridges_of("{square} / 1,1 2,1 1,2 / 2,1 6,5 5,6") == ["[1, 1] to [0, 9]"]
  expect bridges_of("{square} / 3,3 9,5 5,6") == []
}
