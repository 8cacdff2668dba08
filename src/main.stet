// The command: reads polygons, cuts them and prints the pieces.
import cli
import io
import json
import system { Disk }
import ./cutter
import ./document
import ./drawing
import ./merge { CornerLimit }
import ./polygons { Flaw }

// Cuts polygons with holes into convex pieces, and prints them and their shared edges as JSON.
//
// Reads FILE, or else standard input, which looks like this:
// {"polygons": [{"outline": [[0,0], [9,0], [0,9]], "holes": [[[1,1], [2,1], [1,2]]]}]}
data Options {
  file: cli.FileOrDash?,
  max_corners: CornerLimit = 8,  // the most corners that a piece may have
  map: Bool,                     // let polygons and holes lie side by side
  drop_straight: Bool,           // leave out the corners on a straight line
  svg: cli.File?,                // also save a drawing of the pieces
}

Options is cli.Cli {
  file as "FILE", max_corners as "-m --max-corners N", svg as "--svg OUT"
}

table Clash | message: Str {
  input     | "--svg names the input file"
  output    | "--svg names the file that the pieces are printed to"
  other     | "--svg names a file that's not a drawing"
}

// False if the file can't be read, since it might hold anything.
fn is_empty_or_drawing(file: Path) -> Bool {
  opening = "<svg"
  start = io.open(file).reader(max_bytes: opening.size).read_all() catch _ { return false }
  start.is_empty() or start == opening.bytes
}

// True of a name such as /dev/stderr, even if that leads to a file, but not of the file's own name.
fn is_stream(name: Path) -> Bool { Disk.open(:path(name), :to_stream, :default) is :ok(_) }

// Saving the drawing replaces a file, which would lose the shape, the pieces or whatever else is in
// it. A pipe, a device or a standard stream is only written to.
fn refuse_clash(options: Options, svg: Path) {
  if io.stat(svg)?.kind != :file { return }
  if io.is_same_file(options.file?.path() else "/dev/stdin", svg) { fail Clash.input }
  if io.is_same_file("/dev/stdout", svg) { fail Clash.output }
  if not is_empty_or_drawing(svg) and not is_stream(svg) { fail Clash.other }
}

fn run(options: Options) {
  // The pieces that are printed and drawn are a cut of the polygons that were read, within the
  // chosen limit. They're treated as a map, or lose straight corners, just when that was asked for.
  claim before cutter.cut(polygons, limit, is_map, drops_straight) {
    limit == options.max_corners
      and is_map == options.map
      and drops_straight == options.drop_straight
      and last document.read_polygons returned given
      and given == polygons
  }

  claim before document.result_json(pieces, is_map) {
    is_map == options.map and last cutter.cut returned cut and cut == pieces
  }

  claim before drawing.draw(pieces, is_map) {
    is_map == options.map and last cutter.cut returned cut and cut == pieces
  }

  claim before io.write_stdout(bytes) {
    last document.result_json returned text and text.bytes == bytes
  }

  if options.svg is some(svg) { refuse_clash(options, svg.path()) }

  source = io.reader_or_stdin(options.file?.path()).read_all()
  polygons = document.read_polygons(source)
  pieces = cutter.cut(polygons, options.max_corners, options.map, options.drop_straight)
  if options.svg is some(svg) {
    picture = drawing.draw(pieces, options.map)

    // The file may have been filled since, as by `… | tee level.json | cutter --svg level.json`.
    refuse_clash(options, svg.path())
    io.save_or_print(svg.path(), add => add(picture))
  }

  io.write_stdout(document.result_json(pieces, options.map))
}

fn report(exit_code: u8, message: Str) -> u8 {
  io.report(exit_code, "cutter: {system.unquoted_line(message)}")
}

fn main() -> u8 {
  options = cli.read<Options>("cutter") catch e { return cli.report(e) }
  run(options) catch e {
    return match e {
      Flaw(flaw) => report(1, flaw.message())
      json.Error(mistake) => report(1, "{mistake}")
      Clash(clash) => report(2, clash.message)
      io.Error(failure) => report(2, "{failure}")
    }
  }

  0
}
