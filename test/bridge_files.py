#!/usr/bin/env python3
"""Gives the built program the largest, hardest and oddest files."""
import collections
import os
import random
import sys

from player import CANT_TELL, advice_to_undo, ask, bridge, finish, follow_hints, load, scene_of

RANDOM_BRIDGES = int(sys.argv[1]) if len(sys.argv) > 1 else 300


def check_slow_bridges():
    assert load(bridge("slow")).startswith("Bridge 10 of 10: Slow")
    follow_hints()
    assert load(bridge("slower")).startswith(
        "Can't load a.ice: the party can't get across.\nBottleneck at a4 and b5!"
    )


def check_giving_up():
    """If a better search comes to judge these bridges, find others that it can't."""
    before = ask("bridges")
    assert load(bridge("fog")) == "Can't load a.ice: it's too hard to judge."
    assert ask("bridges") == before

    screen = load(bridge("mist"))
    assert screen.endswith("\n\n" + CANT_TELL) and "[" not in screen, screen
    assert ask("hint") == CANT_TELL

    # Play goes on, and a hint goes back past the position that can't be judged.
    assert "Bottleneck" in ask("bo a2 b2 c2 d2 e2 f2 g2 h2 i2 j2")
    assert ask("hint") == advice_to_undo(2)
    assert ask("undo").endswith(CANT_TELL)
    ask("undo")
    follow_hints()


def check_long_games():
    """The guide goes to and fro until three columns are open water."""
    west, east = "c{0} f{0} h{0}", "h{0} f{0} c{0}"
    start = ["title Long", "guide Ada 1 3", "walker Bo 9 1"] + ["ice 9 9 9 9 9 9 9 9 9 9"] * 6
    routes = [(east if turn % 2 else west).format(turn % 6 + 1) for turn in range(54)]
    assert "Bottleneck" in load(start + [f"cross ada {route}" for route in routes])
    assert ask("hint") == advice_to_undo(49)
    assert ask("save long.ice") == "Saved Long to long.ice, with 54 crossings."

    # A file of 64 KB, nearly all of it one route.
    screen = load(start + ["cross ada" + " a1 a2" * 10_880])
    assert screen == "Can't load a.ice, line 10: Ada would step into open water at a1.", screen


def check_other_files():
    os.mkfifo("pipe")
    for verb in "load", "save":
        for name in "pipe", "/dev/zero", "/dev/stdin":
            assert ask(f"{verb} {name}") == f"Can't {verb} {name}: it isn't an ordinary file."
        assert ask(f"{verb} .") == f"Can't {verb} .: it's a folder."
        assert ask(f"{verb} a\0b") == f"Can't {verb} a\ufffdb: that isn't a usable name."
        assert ask(f"{verb} {'x' * 5000}").endswith(": that isn't a usable name.")
    with open("vast", "w") as vast:
        vast.truncate(1 << 30)
    assert ask("load vast") == "Can't load vast: it's larger than 64 KB."
    assert ask("save vast") == "Can't save vast: it holds something else."


def random_bridge(rng, is_largest):
    length, width, count = (10, 6, 8) if is_largest else (rng.randint(1, n) for n in (10, 6, 8))
    lines, thinnest, stove = [], rng.randint(1, 9), rng.randrange(count + 2)
    for at in range(count):
        role = rng.choice(["walker", "child"]) if at else "guide"
        weight = rng.randint(1, {"guide": 3, "walker": 6, "child": 2}[role])
        name, stride = "ABCDEFGH"[at] * 12, rng.choice([1, 1, 1, 2, 2, 3])
        lines.append(f"{role} {name} {weight} {stride}" + " stove" * (at == stove))
    for _ in range(width):
        marks = ["~" if rng.random() < 0.12 else rng.randint(thinnest, 9) for _ in range(length)]
        lines.append("ice " + " ".join(map(str, marks)))
    rng.shuffle(lines)
    return ["title Random"] + lines


def check_random_bridges():
    """Each that loads is crossed by its hints, and is then saved, loaded and undone."""
    rng, outcomes = random.Random(1), collections.Counter()
    for number in range(RANDOM_BRIDGES):
        screen = load(random_bridge(rng, is_largest=number % 4 == 0))
        if screen == "Can't load a.ice: it's too hard to judge.":
            outcomes["too hard"] += 1
        elif screen.startswith("Can't load a.ice: the party can't get across.\nBottleneck at "):
            outcomes["impassable"] += 1
        else:
            assert screen.startswith("Bridge "), screen
            outcomes["crossed"] += 1
            scenes = follow_hints()
            assert ask("save a.ice").startswith(f"Saved Random to a.ice, with {len(scenes) - 1} ")
            assert scene_of(ask("load a.ice")) == scenes.pop()
            while scenes:
                assert scene_of(ask("undo")) == scenes.pop()
    assert outcomes["too hard"] <= RANDOM_BRIDGES // 100, outcomes
    assert min(outcomes["crossed"], outcomes["impassable"]) >= RANDOM_BRIDGES // 5, outcomes
    return dict(outcomes)


check_slow_bridges()
check_giving_up()
check_long_games()
check_other_files()
outcomes = check_random_bridges()
print(f"random bridges: {outcomes}")
finish()
