import ./geometry { edges_of }
import ./shapes { point, ring }

fn stops_across(rings: [Str], contact: Contact = :nowhere) -> List<Stop> {
  var stops = List<Stop>()
  across(rings.flat_map(corners => edges_of(ring(corners))), contact, stop => stops.push(stop))
  stops
}

fn sources(spans: [Span]) -> List<Int> { spans.map(span => span.source) }

test "the line stops at each corner from left to right, and then from the bottom up" {
  stops = stops_across(["0,0 4,0 4,4 0,4"])
  expect stops.map(stop => stop.corner) == ring("0,0 0,4 4,0 4,4")
  expect stops.map(stop => sources(stop.arriving)) == [[], [3], [0], [1, 2]]
  expect stops.map(stop => sources(stop.leaving)) == [[0, 3], [2], [1], []]
}

test "a hole's first corner is over a floor, which knows the corner before" {
  stop = stops_across(["0,0 9,0 0,9", "1,1 1,2 2,1"])[2]
  expect stop.corner == point(1, 1) and stop.above?.source == 1
  expect stop.below is some(floor) and floor.is_floor and floor.latest == point(0, 9)
}

test "an edge that a corner touches both arrives there and leaves" {
  stop = stops_across(["0,0 9,0 0,9", "2,0 2,2 3,1"])[2]
  expect sources(stop.arriving) == [0] and sources(stop.leaving) == [0, 5, 3]
  expect stop.leaving[0].left == point(2, 0)
}

test "where edges run along each other, a floor is under a hole but over another polygon" {
  rings = ["0,0 4,0 2,2", "0,0 2,-2 4,0"]
  expect sources(stops_across(rings, :between_polygons)[0].leaving) == [3, 5, 0, 2]
  expect sources(stops_across(["0,0 4,0 2,2", "0,0 2,1 4,0"], :within_polygon)[0].leaving)
    == [0, 5, 3, 2]
}
