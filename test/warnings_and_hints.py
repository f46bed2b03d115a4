#!/usr/bin/env python3
"""Checks that warnings and hints last, and how far a hint undoes, on bridges that are hard."""
import random
import re

from player import CANT_TELL, advice_to_undo, ask, bridge, finish, follow_hints, load, scene_of

STOPS_SHORT = "\nYou may have to undo more than that, or restart."


def with_first_crossings(lines, count):
    """Returns a file's lines without the crossings that follow its first `count`."""
    crossings = [line for line in lines if line.startswith("cross ")]
    return [line for line in lines if line not in crossings] + crossings[:count]


def check_hint_passes_hard_dead_ends():
    """Each of 25 dead ends takes a long search, and a hint hasn't time to judge them all."""
    assert "Bottleneck" in load(bridge("deep"))
    assert ask("hint") == advice_to_undo(27)
    assert "Bottleneck" in ask("undo 26")
    screen = ask("undo")
    assert "Bottleneck" not in screen and CANT_TELL not in screen, screen
    assert ask("hint").startswith("Try: ")


def check_hint_stops_short():
    """None of 36 positions can be judged. The hint stops short, since the next might have a way."""
    assert "Bottleneck" in load(bridge("haze"))
    assert ask("hint") == advice_to_undo(17) + STOPS_SHORT
    for _ in range(17):
        assert ask("undo").endswith(CANT_TELL)


def check_hint_near_its_limit():
    """On either side of its limit, a hint says that it stops short just if it does."""
    # Ada ruins the last column after some of Haze's trips, of which only three leave a known way.
    ruin = "c2 f2 i2 i1 i1 i1 i1 i3 i3 i3 i3 i3 i5 i5 i5 i6".split()
    for made in 5, 18, 19, 20:
        route = " ".join(ruin[::-1] if made % 2 else ruin)
        lines = with_first_crossings(bridge("haze"), made) + [f"cross ada {route}"]
        assert "Bottleneck" in load(lines)
        hint, count = ask("hint"), min(made + 1 - 3, 17)
        ask(f"undo {count}")
        has_way = ask("hint").startswith("Try: ")
        assert has_way == (made < 20)
        assert hint == advice_to_undo(count) + ("" if has_way else STOPS_SHORT), hint


def cross_at_random(rng, strides, length, width):
    """Types crossings by those in `strides` until one is made. Returns its screen, or None."""
    for _ in range(2000):
        name, stride = rng.choice(list(strides.items()))
        column, row, route = rng.randrange(stride), rng.randrange(width), []
        while column < length:
            route.append(f"{chr(97 + column)}{row + 1}")
            sideways = rng.choice([-1, 0, 0, 0, 1])
            column, row = column + stride - abs(sideways), row + sideways
        if "##" in (screen := ask(" ".join([name] + route[::rng.choice([1, -1])]))):
            return screen


def look_away(rng):
    """Visits another bridge, or even loads it, and returns the scene on coming back."""
    number = re.search(r"^> (\d+)", ask("bridges"), re.MULTILINE)[1]
    for line in ["bridge 2", "hint", "save b.ice", "load b.ice"][:rng.randint(1, 4)]:
        ask(line)
    return scene_of(ask(f"bridge {number}"))


def check_warnings_last():
    """Whatever is played or undone after a warning, it warns, and a hint knows the way back."""
    rng = random.Random(1)
    scenes = [scene_of(load(bridge("dead_end")))]
    for _ in range(30):
        screen = cross_at_random(rng, {"ada": 2, "ada with ed": 2, "flo": 1}, 7, 5)
        if screen:
            scenes.append(scene_of(screen))
            assert "Bottleneck" in screen and "[" in screen and CANT_TELL not in screen, screen
            assert ask("hint") == advice_to_undo(len(scenes))
        if rng.random() < 0.2:
            assert look_away(rng) == scenes[-1]
        if len(scenes) > 1 and rng.random() < 0.6:
            count = rng.randrange(1, len(scenes))
            del scenes[-count:]
            assert scene_of(ask(f"undo {count}")) == scenes[-1]
    assert "Bottleneck" not in ask(f"undo {len(scenes)}")


def check_hints_last():
    """The hints lead on from a hard position, whatever is tried and undone on the way."""
    rng = random.Random(1)
    load(with_first_crossings(bridge("long_way"), 2))
    for _ in range(20):
        follow_hints()
        ask(f"undo {rng.randint(1, 7)}")  # They needed seven more crossings at the first hint.
        if rng.random() < 0.5:
            look_away(rng)
        if rng.random() < 0.7 and (screen := cross_at_random(rng, {"ada": 1, "bo": 1}, 9, 5)):
            hint = ask("hint")
            if "Bottleneck" in screen:
                assert hint == advice_to_undo(1)
            ask("undo")


check_hint_passes_hard_dead_ends()
check_hint_stops_short()
check_hint_near_its_limit()
check_warnings_last()
check_hints_last()
finish()
