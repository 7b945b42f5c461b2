#!/usr/bin/env -S python3 -B
"""However the output is named, it ends up as just the new chart, or nothing is saved to it."""
import itertools
import os
import pathlib

from support import FEET, cut, run, write_route, write_tile

write_tile("tile", FEET, 30, 0, 0, [[row * column for column in range(64)] for row in range(64)])
write_route([(100, 100), (200, 100)])
OPTIONS = "-b 4000 --corridor 0"
_, NEW = cut(["tile"], OPTIONS)
CHART = pathlib.Path("c.cut")
LINKS = itertools.count()


def link_to(target):
    name = f"link{next(LINKS)}"
    os.symlink(target, name)
    return name


def spellings(path):
    """Yields names that all lead where an absolute path does."""
    top, rest = path[1:].split("/", 1)
    yield from [path, f"/{path}", f"/.{path}", f"/..{path}", f"/proc/self/root{path}"]
    yield from [f"/{top}//{rest}", f"/{top}/./{rest}", f"/{top}/..{path}", f"/dev/..{path}"]
    yield from [os.path.relpath(path), link_to(path), f"{link_to('/' + top)}/{rest}"]


def save_as(name, redirection, old, size_limit):
    """Returns the exit code, what was printed, and what the file then holds."""
    CHART.unlink(missing_ok=True)
    if old is not None:
        CHART.write_bytes(old)

    done = run(["tile", "-r", "routes", *OPTIONS.split(), "-o", name], redirection, size_limit)
    return done.exit_code, done.stdout, CHART.read_bytes() if CHART.exists() else None


def is_untouched(now, old, redirection):
    """Standard error still gets its messages, which are plain text, if it goes to the file."""
    if not redirection.startswith("2"):
        return now == old

    said = now.removeprefix(old) if ">>" in redirection else now.rstrip(b"\xff")
    return said.isascii() and b"CUT1" not in said


OWN = str(CHART.resolve())
WAYS = [(OWN, ""), (OWN, "3>>c.cut"), ("/dev/fd/3/c.cut", "3<."), ("/proc/self/cwd/c.cut", "")]
for number, mode in [(0, "<"), (0, "<>"), (2, ">>"), (2, "<>"), (3, "<"), (3, ">>"), (3, "<>")]:
    paths = [f"/dev/fd/{number}", f"/proc/self/fd/{number}"]
    paths += {0: ["/dev/stdin"], 2: ["/dev/stderr"], 3: []}[number]
    WAYS += [(path, f"{number}{mode}c.cut") for path in paths]

wrong = []
for path, redirection in WAYS:
    # A redirection to the file needs it to be there, or makes it.
    olds = [b"", b"CUT1" + b"\xff" * 5000] + ([] if "c.cut" in redirection else [None])
    for name, old, size_limit in itertools.product(spellings(path), olds, [None, 2048]):
        code, printed, now = save_as(name, redirection, old, size_limit)
        if code == 0:
            is_right = now == NEW
        else:
            is_right = code in [2, 3] and not printed and is_untouched(now, old, redirection)

        # Refusing everything won't do.
        if not is_right or (name == OWN and not size_limit and code != 0):
            wrong.append(f"-o {name} {redirection}, limit {size_limit}: exit {code}, {len(now or '')} bytes")

assert not wrong, f"{len(wrong)} went wrong:\n" + "\n".join(wrong)
