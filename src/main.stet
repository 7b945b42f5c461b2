// The command itself: its steps, its exit codes, and the claims that tie its output to its inputs.
import cli
import io
import system
import ./command_line { Options }
import ./distances { to_meters }
import ./handheld
import ./inputs { BadInput, read_routes, read_tiles }
import ./output { Refusal, standard_output, write_chart }
import ./planner { OverBudget, Request }
import ./profiles
import ./report
import ./tile_format
import ./tracks

// The save in `write_chart` is the only thing that changes a file.
claim never uses files except [files.read, io.save]
claim never uses io.save except [write_chart]

// So the claims on `run` cover all that's saved, and are about the real command line.
claim never uses write_chart except [run]

claim before run(options) {
  any cli.read<Options>(_, _, _, _, _) returned given { identical(given, options) }
}

fn main() -> u8 {
  options = command_line.read_options() catch e { return cli.report(e) }
  printout = run(options) catch failure {
    return match failure {
      OverBudget(shortfall) => report_error(1, report.describe_shortfall(shortfall, options))
      BadInput(input) => report_error(2, input.message)
      Refusal(refusal) => report_error(2, "{refusal}")
      io.Error(unwritable) => report_error(3, unwritable.unquoted())
    }
  }

  io.with_stdout(add => add(printout)) catch e {
    return report_error(3, report.describe_lost_profiles(e))
  }

  0
}

// Saves the chart, and returns what to print.
fn run(options: Options) -> Text {
  claim before write_chart(_, _, request) { request.budget == options.budget.bytes }
  claim before io.save(path, _, _) { path == options.out.path() }
  claim if succeeds { io.save returned _ }
  claim if fails OverBudget(_) or fails BadInput(_) or fails Refusal(_) { io.save never called }

  // No input is ever replaced.
  claim before io.save(saved, _, _) {
    io.is_same_file(options.routes.path(), saved) returned false
      and every name in options.tiles { io.is_same_file(name.path(), saved) returned false }
  }

  // What's printed can't end up in the file, and take it over the budget.
  claim before io.save(saved, _, _) { io.is_same_file(standard_output(), saved) returned false }

  // Every tile on the command line was read and is undamaged, and what's saved respects its bytes.
  claim before io.save(_, file, _) {
    every name in options.tiles {
      any io.read(path, _) returned tile_file {
        path == name.path()
          and tile_format.is_sound(tile_file)
          and handheld.respects_tile(file, tile_file)
      }
    }
  }

  // Ground that's in none of them is incomplete.
  claim before io.save(_, file, _) {
    every x: Int, y: Int {
      handheld.look_up(file, x, y) is some(ground)
        and (ground.is_incomplete or any name in options.tiles {
          any io.read(path, _) returned tile_file {
            path == name.path() and tile_format.covers(tile_file, x, y)
          }
        })
    }
  }

  // The cut is asked for the pilot's detail along every leg of every route.
  claim before write_chart(_, _, request) {
    identical(request.reach, to_meters(options.corridor))
      and request.detail == options.detail
      and request.tolerance == options.tolerance
      and request.should_fit == options.fit
      and any read_routes(path, _) returned flights {
        path == options.routes.path() and every route in flights {
          every leg in route.legs() {
            any track in request.tracks { identical(track, leg.track()) }
          }
        }
      }
  }

  // It's told of every strip on those routes.
  claim before write_chart(_, _, request) {
    any read_routes(path, _) returned flights {
      path == options.routes.path() and every route in flights {
        every waypoint in route.waypoints {
          if waypoint.is_strip {
            any strip in request.strips { identical(strip, tracks.Point(waypoint.x, waypoint.y)) }
          }
        }
      }
    }
  }

  // A route is laid out with a profile for each leg, which is safe for those same tiles.
  claim before report.describe_route(route, leg_profiles, _) {
    any read_tiles(names, _) returned sources {
      identical(names, options.tiles[..])
        and profiles.is_safe_route(leg_profiles, sources, route, to_meters(options.corridor))
    }
  }

  // Rows are hidden only as the pilot asked.
  claim before report.describe_route(_, _, cutoff) { cutoff == options.hide_below }

  out = options.out.path()
  output.check_is_not_standard_output(out)

  flights = read_routes(options.routes.path(), out)
  sources = read_tiles(options.tiles, out)
  request = Request {
    tracks: flights.flat_map(route => route.legs().map(leg => leg.track())),
    reach: to_meters(options.corridor),
    detail: options.detail,
    budget: options.budget.bytes,
    tolerance: options.tolerance,
    should_fit: options.fit,
    strips: flights.flat_map(route => route.strips()),
  }

  cut = write_chart(out, sources, request)

  var printout = report.describe_cut(cut, options)
  for route in flights {
    leg_profiles = profiles.of_route(cut.chart, route, request.reach, to_meters(options.step))
    printout.add(report.describe_route(route, leg_profiles, options.hide_below))
  }

  printout
}

fn report_error(exit_code: u8, message: Str) -> u8 {
  io.report(exit_code, "terrain-cut: {system.unquoted_line(message)}")
}
