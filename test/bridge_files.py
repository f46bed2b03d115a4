#!/usr/bin/env python3
"""Gives the built program the largest, hardest and oddest files."""
import collections
import os
import pathlib
import random
import re
import sys

from player import ask, finish, scene_of

RANDOM_BRIDGES = int(sys.argv[1]) if len(sys.argv) > 1 else 300
CANT_TELL = "I can't tell if they can still get across."
STOPS_SHORT = "\nYou may have to undo more than that, or restart."


def bridge(name):
    """Returns the lines of a file in bridges/."""
    return (pathlib.Path(__file__).parent / "bridges" / f"{name}.ice").read_text().splitlines()


def load(lines):
    """Loads a file of these lines, and returns the answer."""
    pathlib.Path("a.ice").write_text("".join(line + "\n" for line in lines))
    return ask("load a.ice")


def advice_to_undo(count):
    return f"They can't all get across from here. Try: undo {count}"


def follow_hints():
    """Follows the hints to a win, and returns the scenes on the way."""
    scenes = [scene_of(ask("look"))]
    while (hint := ask("hint")).startswith("Try: "):
        scenes.append(scene_of(ask(hint[5:])))
        assert len(scenes) <= 14, scenes
    assert hint == "Everyone is across already.", hint
    assert not any("Bottleneck" in scene or CANT_TELL in scene for scene in scenes), scenes
    return scenes


def check_slow_bridges():
    assert load(bridge("slow")).startswith("Bridge 10 of 10: Slow")
    follow_hints()
    assert load(bridge("slower")).startswith(
        "Can't load a.ice: the party can't get across.\nBottleneck at a4 and b5!"
    )


def check_giving_up():
    """If a better search comes to judge these bridges, find others that it can't."""
    before = ask("bridges")
    assert load(bridge("fog")) == "Can't load a.ice: it's too hard to judge."
    assert ask("bridges") == before

    screen = load(bridge("mist"))
    assert screen.endswith("\n\n" + CANT_TELL) and "[" not in screen, screen
    assert ask("hint") == CANT_TELL

    # Play goes on, and a hint goes back past the position that can't be judged.
    assert "Bottleneck" in ask("bo a2 b2 c2 d2 e2 f2 g2 h2 i2 j2")
    assert ask("hint") == advice_to_undo(2)
    assert ask("undo").endswith(CANT_TELL)
    ask("undo")
    follow_hints()


def check_long_games():
    """The guide goes to and fro until three columns are open water."""
    west, east = "c{0} f{0} h{0}", "h{0} f{0} c{0}"
    start = ["title Long", "guide Ada 1 3", "walker Bo 9 1"] + ["ice 9 9 9 9 9 9 9 9 9 9"] * 6
    routes = [(east if turn % 2 else west).format(turn % 6 + 1) for turn in range(54)]
    assert "Bottleneck" in load(start + [f"cross ada {route}" for route in routes])
    assert ask("hint") == advice_to_undo(49)
    assert ask("save long.ice") == "Saved Long to long.ice, with 54 crossings."

    # A file of 64 KB, nearly all of it one route.
    screen = load(start + ["cross ada" + " a1 a2" * 10_880])
    assert screen == "Can't load a.ice, line 10: Ada would step into open water at a1.", screen


def with_first_crossings(lines, count):
    """Returns a file's lines without the crossings that follow its first `count`."""
    crossings = [line for line in lines if line.startswith("cross ")]
    return [line for line in lines if line not in crossings] + crossings[:count]


def check_hint_passes_hard_dead_ends():
    """Each of 25 dead ends takes a long search, and a hint hasn't time to judge them all."""
    assert "Bottleneck" in load(bridge("deep"))
    assert ask("hint") == advice_to_undo(27)
    assert "Bottleneck" in ask("undo 26")
    screen = ask("undo")
    assert "Bottleneck" not in screen and CANT_TELL not in screen, screen
    assert ask("hint").startswith("Try: ")


def check_hint_stops_short():
    """None of 36 positions can be judged. The hint stops short, since the next might have a way."""
    assert "Bottleneck" in load(bridge("haze"))
    assert ask("hint") == advice_to_undo(17) + STOPS_SHORT
    for _ in range(17):
        assert ask("undo").endswith(CANT_TELL)


def check_hint_near_its_limit():
    """On either side of its limit, a hint says that it stops short just if it does."""
    # Ada ruins the last column after some of Haze's trips, of which only three leave a known way.
    ruin = "c2 f2 i2 i1 i1 i1 i1 i3 i3 i3 i3 i3 i5 i5 i5 i6".split()
    for made in 5, 18, 19, 20:
        route = " ".join(ruin[::-1] if made % 2 else ruin)
        lines = with_first_crossings(bridge("haze"), made) + [f"cross ada {route}"]
        assert "Bottleneck" in load(lines)
        hint, count = ask("hint"), min(made + 1 - 3, 17)
        ask(f"undo {count}")
        has_way = ask("hint").startswith("Try: ")
        assert has_way == (made < 20)
        assert hint == advice_to_undo(count) + ("" if has_way else STOPS_SHORT), hint


def cross_at_random(rng, strides, length, width):
    """Types crossings by those in `strides` until one is made. Returns its screen, or None."""
    for _ in range(2000):
        name, stride = rng.choice(list(strides.items()))
        column, row, route = rng.randrange(stride), rng.randrange(width), []
        while column < length:
            route.append(f"{chr(97 + column)}{row + 1}")
            sideways = rng.choice([-1, 0, 0, 0, 1])
            column, row = column + stride - abs(sideways), row + sideways
        if "##" in (screen := ask(" ".join([name] + route[::rng.choice([1, -1])]))):
            return screen


def look_away(rng):
    """Visits another bridge, or even loads it, and returns the scene on coming back."""
    number = re.search(r"^> (\d+)", ask("bridges"), re.MULTILINE)[1]
    for line in ["bridge 2", "hint", "save b.ice", "load b.ice"][:rng.randint(1, 4)]:
        ask(line)
    return scene_of(ask(f"bridge {number}"))


def check_warnings_last():
    """Whatever is played or undone after a warning, it warns, and a hint knows the way back."""
    rng = random.Random(1)
    scenes = [scene_of(load(bridge("dead_end")))]
    for _ in range(30):
        screen = cross_at_random(rng, {"ada": 2, "ada with ed": 2, "flo": 1}, 7, 5)
        if screen:
            scenes.append(scene_of(screen))
            assert "Bottleneck" in screen and "[" in screen and CANT_TELL not in screen, screen
            assert ask("hint") == advice_to_undo(len(scenes))
        if rng.random() < 0.2:
            assert look_away(rng) == scenes[-1]
        if len(scenes) > 1 and rng.random() < 0.6:
            count = rng.randrange(1, len(scenes))
            del scenes[-count:]
            assert scene_of(ask(f"undo {count}")) == scenes[-1]
    assert "Bottleneck" not in ask(f"undo {len(scenes)}")


def check_hints_last():
    """The hints lead on from a hard position, whatever is tried and undone on the way."""
    rng = random.Random(1)
    load(with_first_crossings(bridge("long_way"), 2))
    for _ in range(20):
        follow_hints()
        ask(f"undo {rng.randint(1, 7)}")  # They needed seven more crossings at the first hint.
        if rng.random() < 0.5:
            look_away(rng)
        if rng.random() < 0.7 and (screen := cross_at_random(rng, {"ada": 1, "bo": 1}, 9, 5)):
            hint = ask("hint")
            if "Bottleneck" in screen:
                assert hint == advice_to_undo(1)
            ask("undo")


def check_other_files():
    os.mkfifo("pipe")
    for verb in "load", "save":
        for name in "pipe", "/dev/zero", "/dev/stdin":
            assert ask(f"{verb} {name}") == f"Can't {verb} {name}: it isn't an ordinary file."
        assert ask(f"{verb} .") == f"Can't {verb} .: it's a folder."
        assert ask(f"{verb} a\0b") == f"Can't {verb} a\ufffdb: that isn't a usable name."
        assert ask(f"{verb} {'x' * 5000}").endswith(": that isn't a usable name.")
    with open("vast", "w") as vast:
        vast.truncate(1 << 30)
    assert ask("load vast") == "Can't load vast: it's larger than 64 KB."
    assert ask("save vast") == "Can't save vast: it holds something else."


def random_bridge(rng, is_largest):
    length, width, count = (10, 6, 8) if is_largest else (rng.randint(1, n) for n in (10, 6, 8))
    lines, thinnest, stove = [], rng.randint(1, 9), rng.randrange(count + 2)
    for at in range(count):
        role = rng.choice(["walker", "child"]) if at else "guide"
        weight = rng.randint(1, {"guide": 3, "walker": 6, "child": 2}[role])
        name, stride = "ABCDEFGH"[at] * 12, rng.choice([1, 1, 1, 2, 2, 3])
        lines.append(f"{role} {name} {weight} {stride}" + " stove" * (at == stove))
    for _ in range(width):
        marks = ["~" if rng.random() < 0.12 else rng.randint(thinnest, 9) for _ in range(length)]
        lines.append("ice " + " ".join(map(str, marks)))
    rng.shuffle(lines)
    return ["title Random"] + lines


def check_random_bridges():
    """Each that loads is crossed by its hints, and is then saved, loaded and undone."""
    rng, outcomes = random.Random(1), collections.Counter()
    for number in range(RANDOM_BRIDGES):
        screen = load(random_bridge(rng, is_largest=number % 4 == 0))
        if screen == "Can't load a.ice: it's too hard to judge.":
            outcomes["too hard"] += 1
        elif screen.startswith("Can't load a.ice: the party can't get across.\nBottleneck at "):
            outcomes["impassable"] += 1
        else:
            assert screen.startswith("Bridge "), screen
            outcomes["crossed"] += 1
            scenes = follow_hints()
            assert ask("save a.ice").startswith(f"Saved Random to a.ice, with {len(scenes) - 1} ")
            assert scene_of(ask("load a.ice")) == scenes.pop()
            while scenes:
                assert scene_of(ask("undo")) == scenes.pop()
    assert outcomes["too hard"] <= RANDOM_BRIDGES // 100, outcomes
    assert min(outcomes["crossed"], outcomes["impassable"]) >= RANDOM_BRIDGES // 5, outcomes
    return dict(outcomes)


check_slow_bridges()
check_giving_up()
check_long_games()
check_hint_passes_hard_dead_ends()
check_hint_stops_short()
check_hint_near_its_limit()
check_warnings_last()
check_hints_last()
check_other_files()
outcomes = check_random_bridges()
print(f"random bridges: {outcomes}")
finish()
