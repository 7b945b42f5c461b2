"""What the scripts share: writing the program's inputs, running it and timing it."""
import dataclasses
import os
import pathlib
import resource
import subprocess
import sys

DEMO = pathlib.Path(__file__).resolve().parent.parent / "demo"
sys.path.insert(0, str(DEMO))
from make_tiles import FEET, write_demo, write_tile


@dataclasses.dataclass
class Run:
    exit_code: int
    stdout: bytes
    stderr: bytes
    user_seconds: float  # the program's own work
    cpu_seconds: float  # that and the system's, such as reading the tiles

    def lines(self):
        return self.stdout.decode().splitlines()


def write_route(waypoints):
    """Writes the file of routes that `cut` uses unless it's given another."""
    pathlib.Path("routes").write_text("route R\n" + "".join(f"{x} {y} W\n" for x, y in waypoints))


def run(arguments, redirection="", size_limit=None):
    """Runs the built program, with a shell's redirection, and a limit on the size of any file."""
    def limit_files():
        if size_limit:
            resource.setrlimit(resource.RLIMIT_FSIZE, [size_limit] * 2)

    command = ["sh", "-c", f'exec "$PROGRAM" "$@" {redirection}', "sh", *map(str, arguments)]
    before = os.times()
    done = subprocess.run(command, capture_output=True, preexec_fn=limit_files)
    after = os.times()

    user = after.children_user - before.children_user
    system = after.children_system - before.children_system
    return Run(done.returncode, done.stdout, done.stderr, user, user + system)


def cut(tiles, options, routes="routes"):
    """Makes a cut that has to succeed, and returns its run and its chart."""
    chart = pathlib.Path("chart")
    chart.unlink(missing_ok=True)  # An earlier cut's mustn't pass for this one's.
    done = run([*tiles, "-r", routes, "-o", chart, *options.split()])
    assert done.exit_code == 0, (options, done.stderr)
    return done, chart.read_bytes()
