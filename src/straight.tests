import ./shapes { point, ring, shape }
import ./survey

fn runs_in(text: Str) -> List<List<Run>> { runs_of(survey.of_map(shape(text)).regions) }

// The corners that are left out of each polygon.
fn left_out_of(text: Str) -> List<List<Point>> {
  runs_in(text).map(runs => runs.flat_map(run => run.left_out).sorted())
}

test "a run goes from one real corner to the next, even past the start of its ring" {
  expect runs_in("0,2 0,1 0,0 4,0 0,4 0,3")[0].sorted_by(run => run.edge) == [
    Run { edge: Edge { from: point(0, 0), to: point(4, 0) } },
    Run { edge: Edge { from: point(0, 4), to: point(0, 0) }, left_out: ring("0,3 0,2 0,1") },
    Run { edge: Edge { from: point(4, 0), to: point(0, 4) } },
  ]
}

test "a point where more than two of a polygon's edges meet stays" {
  expect left_out_of("0,0 2,0 4,0 9,0 0,9 / 4,0 4,2 3,2 2,2") == [ring("2,0 3,2")]
}

test "another polygon's tip is left out of the edge that it touches" {
  expect left_out_of("0,0 4,0 4,4 0,4; 4,2 7,0 7,4") == [ring("4,2"), []]
}

test "a corner on a border is left out of both sides or neither" {
  square = "0,0 4,0 4,4 0,4"
  expect left_out_of("{square}; 4,1 6,1 6,3 4,3 4,2") == [ring("4,2"), ring("4,2")]
  expect left_out_of("{square}; 4,0 6,0 6,2 4,2; 4,2 6,2 6,4 4,4") == [[], [], []]
  expect left_out_of("{square}; 4,0 8,0 8,4 4,4 / 4,2 6,1 6,3") == [[], []]
}
