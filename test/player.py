"""Starts the built program for the script that imports this, and types lines to it.

Each line has five seconds. That's for an optimized build, so run the scripts by
`stet test --thorough --scripts`, as the gate does. Without --thorough, the program is a development
build, which is four times slower.
"""
import os
import pathlib
import subprocess
import time

CANT_TELL = "I can't tell if they can still get across."
program = subprocess.Popen(
    [os.environ["PROGRAM"]], stdin=subprocess.PIPE, stdout=subprocess.PIPE, text=True
)
slowest = (0, "")


def read_answer(line):
    """Types a line that's always refused, and returns all that's printed before that refusal."""
    program.stdin.write("bridge 0\n")
    program.stdin.flush()
    answer = ""
    while not (printed := program.stdout.readline()).startswith("The bridges are numbered"):
        assert printed, f"the program ended after {line!r}"
        answer += printed
    assert answer.endswith("\n\n") and program.stdout.readline() == "\n", answer
    return answer[:-2]


def ask(line):
    """Returns the answer to a line, without the blank line that ends it."""
    global slowest
    started = time.monotonic()
    program.stdin.write(line + "\n")
    answer = read_answer(line)
    seconds = time.monotonic() - started
    assert seconds < 5, f"{line!r} took {seconds:.1f} s. Is the build optimized?"
    slowest = max(slowest, (seconds, line))
    return answer


def scene_of(screen):
    """Returns a screen from its map on."""
    return screen[screen.index(" west "):]


def bridge(name):
    """Returns the lines of a file in bridges/."""
    return (pathlib.Path(__file__).parent / "bridges" / f"{name}.ice").read_text().splitlines()


def load(lines):
    """Loads a file of these lines, and returns the answer."""
    pathlib.Path("a.ice").write_text("".join(line + "\n" for line in lines))
    return ask("load a.ice")


def advice_to_undo(count):
    return f"They can't all get across from here. Try: undo {count}"


def follow_hints():
    """Follows the hints to a win, and returns the scenes on the way."""
    scenes = [scene_of(ask("look"))]
    while (hint := ask("hint")).startswith("Try: "):
        scenes.append(scene_of(ask(hint[5:])))
        assert len(scenes) <= 14, scenes
    assert hint == "Everyone is across already.", hint
    assert not any("Bottleneck" in scene or CANT_TELL in scene for scene in scenes), scenes
    return scenes


def finish():
    program.stdin.close()
    assert program.wait() == 0
    print(f"the slowest answer took {slowest[0]:.2f} s: {slowest[1]}")


greeting = read_answer("starting")
