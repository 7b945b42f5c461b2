// Reads the files of routes and tiles. Each is checked not to be `out`, which would replace it.
import cli
import io
import ./output
import ./routes { Route }
import ./tile_format
import ./tiles { Tile }

// An input that can't be read, or doesn't follow FORMATS.md. The message names it.
pub data BadInput { message: Text }

pub fn read_routes(path: Path, out: Path) -> List<Route> {
  text = read_input(path, out).into_text()
    else fail BadInput { message: "{path}: it isn't UTF-8 text" }
  routes.parse(text) catch mistake { fail BadInput { message: "{path}: {mistake}" } }
}

spec fn was_read_from(tile: Tile, path: Path) -> Bool {
  any io.read(from, _) returned file {
    from == path and tile_format.is_sound(file) and tile.matches(file)
  }
}

pub fn read_tiles(names: [cli.File], out: Path) -> List<Tile> {
  claim if succeeds {
    result.size == names.size and every i, name in names { was_read_from(result[i], name.path()) }
  }

  claim if succeeds {
    every name in names { io.is_same_file(name.path(), out) returned false }
  }

  var sources = List<Tile>()
  for i, name in names {
    invariant sources.size == i
      and every done in 0..i { was_read_from(sources[done], names[done].path()) }

    sources.push(read_tile(name.path(), out))
  }

  sources
}

fn read_tile(path: Path, out: Path) -> Tile {
  claim if succeeds { was_read_from(result, path) }

  file = read_input(path, out)
  tiles.decode(file) catch damage { fail BadInput { message: "{path}: {damage}" } }
}

fn read_input(path: Path, out: Path) -> List<u8> {
  file = io.read(path) catch e { fail BadInput { message: e.unquoted() } }
  output.check_is_not_input(out, path)
  file
}
