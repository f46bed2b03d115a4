#!/usr/bin/env python3
"""Gives the built program the largest, hardest and oddest files."""
import collections
import os
import pathlib
import random
import re
import sys

from player import ask, finish, scene_of

RANDOM_BRIDGES = int(sys.argv[1]) if len(sys.argv) > 1 else 300
CANT_TELL = "I can't tell if they can still get across."
STOPS_SHORT = "\nYou may have to undo more than that, or restart."


def load(lines):
    """Loads a file of these lines, which have slashes between them."""
    pathlib.Path("a.ice").write_text("".join(line.strip() + "\n" for line in lines.split("/")))
    return ask("load a.ice")


def follow_hints():
    """Follows the hints to a win, and returns the scenes on the way."""
    scenes = [scene_of(ask("look"))]
    while (hint := ask("hint")).startswith("Try: "):
        scenes.append(scene_of(ask(hint[5:])))
        assert len(scenes) <= 14, scenes
    assert hint == "Everyone is across already.", hint
    assert not any("Bottleneck" in scene or CANT_TELL in scene for scene in scenes), scenes
    return scenes


def check_slow_bridges():
    assert load("""title Slow / guide Ada 3 2 / walker Bo 4 2 / walker Cy 4 1 / walker Di 4 2 /
        child Ed 1 2 / child Flo 2 2 stove /
        ice 5 2 2 9 5 9 5 8 / ice 6 8 6 9 8 8 ~ 5 / ice 8 8 3 ~ 4 ~ ~ 9 / ice 3 5 5 9 5 ~ 7 6
    """).startswith("Bridge 10 of 10: Slow")
    follow_hints()
    assert load("""title Slower / guide Ada 1 1 / walker Bo 3 3 / walker Cy 2 1 stove /
        child Di 1 1 / child Ed 2 1 / child Flo 2 1 /
        ice 6 5 4 6 ~ 8 6 6 / ice 5 ~ 3 ~ 8 6 ~ 3 / ice 6 ~ ~ 7 4 8 7 4 / ice 3 9 7 4 4 7 9 3 /
        ice 7 3 6 9 6 ~ 5 9
    """).startswith("Can't load a.ice: the party can't get across.\nBottleneck at a4 and b5!")


def check_giving_up():
    """If a better search comes to judge these bridges, find others that it can't."""
    before = ask("bridges")
    assert load("""title Fog / guide Ada 2 1 / walker Bo 5 3 / walker Cy 5 1 stove /
        walker Di 2 2 / child Ed 2 2 / child Flo 1 1 / cross nobody /
        ice 7 5 9 ~ 8 7 7 7 5 8 / ice 6 7 6 7 7 5 9 8 6 7 / ice ~ 8 9 5 7 ~ ~ ~ 5 7 /
        ice 9 7 5 6 ~ 5 ~ 5 7 9 / ice 9 8 ~ 5 ~ ~ 7 7 6 6 / ice 5 5 8 7 8 ~ 7 7 9 5
    """) == "Can't load a.ice: it's too hard to judge."
    assert ask("bridges") == before

    row = "a2 b2 c2 d2 e2 f2 g2 h2 i2 j2"
    screen = load(f"""title Mist / guide Ada 1 1 / walker Bo 1 2 / walker Cy 5 3 stove /
        walker Di 1 2 / child Ed 2 1 / child Flo 1 1 / cross cy {row} /
        ice ~ ~ 5 7 6 6 7 ~ ~ 5 / ice 9 5 5 7 5 5 8 7 9 5 / ice 5 7 5 ~ 9 ~ 9 7 6 7 /
        ice 6 8 7 6 ~ ~ 8 9 7 9 / ice 9 6 ~ ~ 8 9 ~ 9 8 6 / ice 8 7 8 ~ 8 5 5 9 5 9
    """)
    assert screen.endswith("\n\n" + CANT_TELL) and "[" not in screen, screen
    assert ask("hint") == CANT_TELL

    # Play goes on, and a hint goes back past the position that can't be judged.
    assert "Bottleneck" in ask(f"bo {row}")
    assert ask("hint") == "They can't all get across from here. Try: undo 2"
    assert ask("undo").endswith(CANT_TELL)
    ask("undo")
    follow_hints()


def check_long_games():
    """The guide goes to and fro until three columns are open water."""
    west, east = "c{0} f{0} h{0}", "h{0} f{0} c{0}"
    party = "title Long / guide Ada 1 3 / walker Bo 9 1 /" + "ice 9 9 9 9 9 9 9 9 9 9 /" * 6
    routes = [(east if turn % 2 else west).format(turn % 6 + 1) for turn in range(54)]
    assert "Bottleneck" in load(party + "/".join(f"cross ada {route}" for route in routes))
    assert ask("hint") == "They can't all get across from here. Try: undo 49"
    assert ask("save long.ice") == "Saved Long to long.ice, with 54 crossings."

    # A file of 64 KB, nearly all of it one route.
    screen = load(party + "cross ada" + " a1 a2" * 10_880)
    assert screen == "Can't load a.ice, line 10: Ada would step into open water at a1.", screen


def load_trips(bridge, routes):
    """Loads a bridge on which Ada has gone to and fro, by routes that have commas between them."""
    return load(bridge + "/".join(f"cross ada {route.strip()}" for route in routes.split(",")))


def check_long_dead_ends():
    """A hint has many hard positions to go back over, and too little time to judge them all."""
    # Each of 25 dead ends takes a long search.
    assert "Bottleneck" in load_trips("""
        title Deep / guide Ada 1 3 / child Bo 3 3 / walker Co 4 3 / walker Do 2 3 / child Eo 1 1 /
        walker Fo 4 1 stove / ice 4 9 4 6 7 4 4 5 / ice 4 5 9 5 9 7 ~ ~ / ice 9 5 9 4 7 ~ 8 9 /
        ice 8 8 5 4 4 6 7 7 / ice 4 5 ~ 4 9 9 7 6 / ice 5 8 7 ~ 9 6 ~ 8 /
    """, """
        c2 f2, f4 c4, c2 f2, f4 c4, c4 f4, f4 c4, c4 f4, f6 c6, c2 f2, f1 c1, c1 f1, f1 c1, c1 f1,
        f4 e3 b3, c6 f6, f2 c2, c2 f2, f2 c2, c2 f2, f6 c6, c6 f6, f6 c6, c6 f6, h3 e3 c2,
        c6 d5 f5, g1 e1 c2, b1 d1 g1, g1 e2 c3, c3 e2 g1, f5 d5 b5, a5 d5 f5, f5 d5 a5, c3 e3 g4,
        h6 e6 b6, c3 e4 f5, g5 e4 c3
    """)
    assert ask("hint") == "They can't all get across from here. Try: undo 27"
    assert "Bottleneck" in ask("undo 26")
    screen = ask("undo")
    assert "Bottleneck" not in screen and CANT_TELL not in screen, screen
    assert ask("hint").startswith("Try: ")

    # None of 36 positions can be judged. The hint stops short, since the next might have a way.
    haze, trips = """
        title Haze / guide Ada 1 3 / child Bo 2 2 / child Co 1 3 / walker Do 2 1 /
        walker Eo 5 1 stove / child Fo 3 1 / walker Go 4 1 / walker Ho 3 1 /
        ice 4 6 6 9 4 8 8 7 8 / ice 7 7 7 7 ~ 5 5 8 4 / ice ~ 9 2 7 9 9 8 ~ 9 /
        ice 6 6 8 9 9 5 9 5 4 / ice 7 5 7 9 4 7 ~ 5 7 / ice 9 4 5 4 6 6 5 9 5 /
    """, """
        c5 e4 g4, g4 d4 c6, c6 e6 h6, g6 d6 c6, c6 d6 g6, g6 d6 c6, b5 d6 g6, g6 e6 b6, b6 e6 h6,
        h6 e6 b6, b6 e6 h6, g4 d4 c3, c3 e4 g3, h6 e6 c5, c5 f5 h4, g1 d1 b1, c4 e5 h5, h5 e5 b5,
        b5 e5 h5, h5 e5 b5, c4 f4 h5, g4 d4 b5, a4 d4 g4, h6 f5 c5, c5 f5 h6, h6 f5 c5, c5 f5 h6,
        i4 f4 c4, c4 f4 i4, i4 f4 c4, c4 f4 i4, h4 e4 c4, c4 e4 h4, h4 e4 b4, b4 e4 h4, g4 e4 b4,
        b4 e4 g4, g4 e4 b4, b4 d4 g4, g1 e1 b1
    """
    assert "Bottleneck" in load_trips(haze, trips)
    assert ask("hint") == "They can't all get across from here. Try: undo 17" + STOPS_SHORT
    for _ in range(17):
        assert ask("undo").endswith(CANT_TELL)

    # Ada ruins the last column after some of those trips, of which only three leave a known way.
    # On either side of its limit, a hint says that it stops short just if it does.
    ruin = "c2 f2 i2 i1 i1 i1 i1 i3 i3 i3 i3 i3 i5 i5 i5 i6".split()
    for made in 5, 18, 19, 20:
        route = " ".join(ruin[::-1] if made % 2 else ruin)
        assert "Bottleneck" in load_trips(haze, ",".join(trips.split(",")[:made] + [route]))
        hint, count = ask("hint"), min(made + 1 - 3, 17)
        ask(f"undo {count}")
        has_way = ask("hint").startswith("Try: ")
        assert has_way == (made < 20)
        advice = f"They can't all get across from here. Try: undo {count}"
        assert hint == (advice if has_way else advice + STOPS_SHORT), hint


def cross_at_random(rng, strides, length, width):
    """Types crossings by those in `strides` until one is made. Returns its screen, or None."""
    for _ in range(2000):
        name, stride = rng.choice(list(strides.items()))
        column, row, route = rng.randrange(stride), rng.randrange(width), []
        while column < length:
            route.append(f"{chr(97 + column)}{row + 1}")
            sideways = rng.choice([-1, 0, 0, 0, 1])
            column, row = column + stride - abs(sideways), row + sideways
        if "##" in (screen := ask(" ".join([name] + route[::rng.choice([1, -1])]))):
            return screen


def look_away(rng):
    """Visits another bridge, or even loads it, and returns the scene on coming back."""
    number = re.search(r"^> (\d+)", ask("bridges"), re.MULTILINE)[1]
    for line in ["bridge 2", "hint", "save b.ice", "load b.ice"][:rng.randint(1, 4)]:
        ask(line)
    return scene_of(ask(f"bridge {number}"))


def check_warnings_last():
    """Whatever is played or undone after a warning, it warns, and a hint knows the way back."""
    rng = random.Random(1)
    scenes = [scene_of(load("""title Dead End / guide Ada 2 2 / walker Bo 6 1 stove /
        walker Cy 6 2 / walker Di 1 2 / child Ed 1 2 / walker Flo 5 1 / walker Gus 5 1 /
        ice 9 8 ~ 8 7 9 9 / ice 8 5 5 9 6 7 6 / ice 6 9 ~ ~ 6 7 8 / ice 6 8 8 8 9 7 5 /
        ice 6 9 5 9 8 6 7 / cross di a5 c5 c5 d4 e4 g4 / cross cy b5 d5 f5 /
        cross gus a2 b2 c2 d2 e2 f2 g2
    """))]
    for _ in range(30):
        screen = cross_at_random(rng, {"ada": 2, "ada with ed": 2, "flo": 1}, 7, 5)
        if screen:
            scenes.append(scene_of(screen))
            assert "Bottleneck" in screen and "[" in screen and CANT_TELL not in screen, screen
            assert ask("hint") == f"They can't all get across from here. Try: undo {len(scenes)}"
        if rng.random() < 0.2:
            assert look_away(rng) == scenes[-1]
        if len(scenes) > 1 and rng.random() < 0.6:
            count = rng.randrange(1, len(scenes))
            del scenes[-count:]
            assert scene_of(ask(f"undo {count}")) == scenes[-1]
    assert "Bottleneck" not in ask(f"undo {len(scenes)}")


def check_hints_last():
    """The hints lead on from a hard position, whatever is tried and undone on the way."""
    rng = random.Random(1)
    load("""title Long Way / guide Ada 2 1 / walker Bo 4 1 / walker Cy 3 1 / walker Di 5 2 /
        child Ed 1 1 / child Flo 2 2 stove / child Gus 1 2 / ice 4 4 6 6 7 9 8 4 4 /
        ice 4 7 6 7 8 ~ ~ ~ 6 / ice 8 4 7 7 4 6 5 8 ~ / ice 5 8 5 9 4 7 9 5 5 /
        ice 9 7 ~ 4 4 9 4 6 6 / cross ada with gus a4 b4 c4 d4 d5 e5 f5 g5 h5 i5 /
        cross di b2 c2 d3 f3 g4 i4
    """)
    for _ in range(20):
        follow_hints()
        ask(f"undo {rng.randint(1, 7)}")  # They needed seven more crossings at the first hint.
        if rng.random() < 0.5:
            look_away(rng)
        if rng.random() < 0.7 and (screen := cross_at_random(rng, {"ada": 1, "bo": 1}, 9, 5)):
            hint = ask("hint")
            if "Bottleneck" in screen:
                assert hint == "They can't all get across from here. Try: undo 1"
            ask("undo")


def check_other_files():
    os.mkfifo("pipe")
    for verb in "load", "save":
        for name in "pipe", "/dev/zero", "/dev/stdin":
            assert ask(f"{verb} {name}") == f"Can't {verb} {name}: it isn't an ordinary file."
        assert ask(f"{verb} .") == f"Can't {verb} .: it's a folder."
        assert ask(f"{verb} a\0b") == f"Can't {verb} a\ufffdb: that isn't a usable name."
        assert ask(f"{verb} {'x' * 5000}").endswith(": that isn't a usable name.")
    with open("vast", "w") as vast:
        vast.truncate(1 << 30)
    assert ask("load vast") == "Can't load vast: it's larger than 64 KB."
    assert ask("save vast") == "Can't save vast: it holds something else."


def random_bridge(rng, is_largest):
    length, width, count = (10, 6, 8) if is_largest else (rng.randint(1, n) for n in (10, 6, 8))
    lines, thinnest, stove = [], rng.randint(1, 9), rng.randrange(count + 2)
    for at in range(count):
        role = rng.choice(["walker", "child"]) if at else "guide"
        weight = rng.randint(1, {"guide": 3, "walker": 6, "child": 2}[role])
        name, stride = "ABCDEFGH"[at] * 12, rng.choice([1, 1, 1, 2, 2, 3])
        lines.append(f"{role} {name} {weight} {stride}" + " stove" * (at == stove))
    for _ in range(width):
        marks = ["~" if rng.random() < 0.12 else rng.randint(thinnest, 9) for _ in range(length)]
        lines.append("ice " + " ".join(map(str, marks)))
    rng.shuffle(lines)
    return "/".join(["title Random"] + lines)


def check_random_bridges():
    """Each that loads is crossed by its hints, and is then saved, loaded and undone."""
    rng, outcomes = random.Random(1), collections.Counter()
    for number in range(RANDOM_BRIDGES):
        screen = load(random_bridge(rng, is_largest=number % 4 == 0))
        if screen == "Can't load a.ice: it's too hard to judge.":
            outcomes["too hard"] += 1
        elif screen.startswith("Can't load a.ice: the party can't get across.\nBottleneck at "):
            outcomes["impassable"] += 1
        else:
            assert screen.startswith("Bridge "), screen
            outcomes["crossed"] += 1
            scenes = follow_hints()
            assert ask("save a.ice").startswith(f"Saved Random to a.ice, with {len(scenes) - 1} ")
            assert scene_of(ask("load a.ice")) == scenes.pop()
            while scenes:
                assert scene_of(ask("undo")) == scenes.pop()
    assert outcomes["too hard"] <= RANDOM_BRIDGES // 100, outcomes
    assert min(outcomes["crossed"], outcomes["impassable"]) >= RANDOM_BRIDGES // 5, outcomes
    return dict(outcomes)


check_slow_bridges()
check_giving_up()
check_long_games()
check_long_dead_ends()
check_warnings_last()
check_hints_last()
check_other_files()
outcomes = check_random_bridges()
print(f"random bridges: {outcomes}")
finish()
