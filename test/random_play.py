#!/usr/bin/env python3
"""Plays the built program on every bridge, knowing only what it prints.

Each crossing has to leave exactly the ice that the rules say, with the marks that go with it, and
has to wear what the party's table states. Other lines have to leave the ice alone, and undo has to
bring back each earlier screen. Near the end of a game, where that's quick, a warning has to appear
just when trying every route finds no way across. Play goes on after a warning, whose names and
numbers have to be true of the map and the party that are shown with it.
"""
import collections
import random
import re
import sys

from player import ask, finish, scene_of

GAMES_PER_BRIDGE = int(sys.argv[1]) if len(sys.argv) > 1 else 100
reasons = collections.Counter()


def read_ice(screen):
    rows = re.findall(r"##(.*)##", screen)
    return {
        (column, row): 0 if mark == "~" else int(mark)
        for row, line in enumerate(rows)
        for column, mark in enumerate(re.findall(r"[\d~]", line))
    }


def read_marked(screen, closing):
    """Returns the squares of the map whose figure is followed by this character."""
    return {
        (column, row)
        for row, line in enumerate(re.findall(r"##(.*)##", screen))
        for column, mark in enumerate(re.findall(r"[\d~](.)", line))
        if mark == closing
    }


def read_squares(text):
    names = re.findall(r"\b([a-j])(\d)\b", text)
    return [(ord(letter) - 97, int(digit) - 1) for letter, digit in names]


def read_wear(screen, group):
    """Returns the wear that the table states for one traveler, or for a child with the guide."""
    pair = rf".*\n +with {group[0][0]}" if len(group) == 2 else ""
    return int(re.search(rf"{group[-1][0]} +(?:waiting|across){pair} +\d+ +(\d)", screen)[1])


def read_party(screen):
    """Returns (name, weight, stride, remarks) for each traveler, with the guide first."""
    rows = re.findall(r"(\w+) +waiting +(\d) +\d +(\d)(.*)", screen)
    return [(name, int(weight), int(stride), remarks) for name, weight, stride, remarks in rows]


def groups(party, waiting):
    """Returns who may usefully set out. The guide crosses alone only to fetch, or to finish."""
    guide = party[0]
    children = [one for one in party if one in waiting and "child" in one[3]]
    found = [[one] for one in party[1:] if one in waiting and one not in children]
    if guide in waiting:
        return found + ([[guide, child] for child in children] or [[guide]])
    return found + ([[guide]] if children else [])


def load_of(group):
    """Returns the weight and the stride of one traveler, or of two hand in hand."""
    return sum(one[1] for one in group), min(one[2] for one in group)


def has_way(ice, group, avoided=()):
    """Says whether ice that bears them leads from bank to bank, leaving aside what they wear."""
    weight, stride = load_of(group)
    length = max(column for column, _ in ice) + 1
    ground = {square for square in ice if ice[square] >= weight and square not in avoided}
    reached = {(column, row) for column, row in ground if column < stride}
    while reached and all(column + stride < length for column, _ in reached):
        ground -= reached
        reached = {
            (column, row) for column, row in ground
            if any(abs(column - x) + abs(row - y) <= stride for x, y in reached)
        }
    return bool(reached)


def crossings(ice, group, is_eastward, rng=None):
    """Yields each route that steps on no square twice, and the ice that it leaves."""
    length = max(column for column, _ in ice) + 1
    weight, stride = load_of(group)
    home, goal = (-1, length) if is_eastward else (length, -1)

    def onward(ice, route):
        if route and abs(goal - route[-1][0]) <= stride:
            yield route, ice
            return
        for column, row in sorted(ice, key=lambda s: abs(goal - s[0]) + (rng.gauss(0, 1) if rng else 0)):
            last = route[-1] if route else (home, row)
            distance = abs(column - last[0]) + abs(row - last[1])
            if distance > stride or ice[column, row] < weight or (column, row) in route:
                continue
            left = dict(ice)
            left[column, row] -= 2 if weight >= 4 else 1
            for side in (column, row - 1), (column, row + 1):
                if any("stove" in one[3] for one in group) and left.get(side, 0) > 0:
                    left[side] -= 1
            yield from onward(left, route + [(column, row)])

    return onward(ice, [])


def check_crossing(before, screen, group, route):
    """Checks the ice and the marks that a crossing leaves, against the screen before it."""
    earlier, wear = read_ice(before), read_wear(before, group)
    ice = dict(earlier)
    for column, row in route:
        assert ice[column, row] >= sum(one[1] for one in group), screen
        ice[column, row] -= wear
        for side in (column, row - 1), (column, row + 1):
            if any("stove" in one[3] for one in group) and ice.get(side, 0) > 0:
                ice[side] -= 1
    assert read_ice(screen) == ice, screen

    weak = set(read_squares(screen.partition("Bottleneck at")[2]))
    melted = {square for square in ice if ice[square] < earlier[square]} - set(route)
    assert bool(weak) == ("Bottleneck" in screen), screen
    assert read_marked(screen, "]") == weak, screen
    assert read_marked(screen, ")") == set(route) - weak, screen
    assert read_marked(screen, "'") == melted - weak, screen


def trips_left(party, waiting):
    """Returns who makes each crossing that's still needed, under the name that a warning uses."""
    guide = party[0]
    children = [one for one in party if one in waiting and "child" in one[3]]
    trips = {one[0]: [[one]] for one in waiting if one not in children + [guide]}
    trips |= {f"{guide[0]} with {child[0]}": [[guide, child]] for child in children}
    returns = len(children) - (guide in waiting)
    if returns < 0:
        trips[guide[0]] = [[guide]]
    elif returns > 0:
        times = f" {returns} times" if returns > 1 else ""
        trips[f"{guide[0]} going back{times}"] = [[guide]] * returns
    return trips


def check_reason(screen, party, waiting):
    """Checks what a warning says of its first bottleneck."""
    ice, trips = read_ice(screen), trips_left(party, waiting)
    place, _, reason = " ".join(screen.split()).partition("Bottleneck at")[2].partition("! ")
    squares = read_squares(place)
    if reason.startswith("Whatever the order"):
        reasons["searched"] += 1
        return

    too_thin = re.match(r"It won't bear (.*), and there's no way round\.", reason)
    counted = re.match(r"There's no way round it for (.*)\. They .* (\d+), .* only (\d+) ", reason)
    names = re.split(", | and ", (too_thin or counted)[1])
    assert len(set(names)) == len(names) and set(names) <= set(trips), screen
    caught = [group for name in names for group in trips[name]]
    assert not any(has_way(ice, group, squares) for group in caught), screen

    # The lightest of them steps on each square until it no longer bears them.
    lightest = min(caught, key=load_of)
    weight, wear = load_of(lightest)[0], read_wear(screen, lightest)
    spare = sum(wear * len(range(ice[square], weight - 1, -wear)) for square in squares)
    needed = sum(read_wear(screen, group) for group in caught)
    stated = (needed, 0) if too_thin else (int(counted[2]), int(counted[3]))
    assert stated == (needed, spare) and needed > spare, screen
    reasons["too thin" if too_thin else "counted"] += 1
    reasons["going back"] += "going back" in reason


def check_idle_line(number, screen, party, rng):
    """Types something that makes no crossing and takes none back."""
    name = rng.choice(party)[0]
    other = rng.randint(1, bridge_count)  # One that's refused would look like ask's end mark.
    ask(rng.choice([
        "", "help", "bridges", "next", f"bridge {other}", "undo 0", "undo 99",
        "undo 1 2", "restart now", "redo", f"{name} undo", f"{name} a1 a1 a2", f"{name} a1 z9",
        name + " a1 a2" * 2000,
    ]))
    assert scene_of(ask(f"bridge {number}")) == scene_of(screen), screen


def can_finish(ice, party, waiting):
    # Ice only thins, so it's no use trying routes once someone has none.
    if not all(has_way(ice, trip[0]) for trip in trips_left(party, waiting).values()):
        return False
    return not waiting or any(
        can_finish(left, party, waiting ^ set(group))
        for group in groups(party, waiting)
        for _, left in crossings(ice, group, group[0] in waiting)
    )


def play(number, rng):
    """Plays one game with some help from the hints, and returns how many warnings it judged."""
    ask(f"bridge {number}")
    ask("restart")
    screen = ask("look")
    ice, party = read_ice(screen), read_party(screen)
    waiting, judged, past, stuck_for = set(party), 0, [], 0
    while waiting:
        before = screen
        if rng.random() < 0.3:
            check_idle_line(number, screen, party, rng)
        if not stuck_for and rng.random() < 0.6:
            words = ask("hint").split()[1:]
            group = [one for one in party if one[0].lower() in words]
            route = read_squares(" ".join(words))
            screen = ask(" ".join(words))
            assert "Bottleneck" not in screen, screen
            ice = read_ice(screen)
        else:
            # The guide may also cross to no purpose.
            group = party[:1] if rng.random() < 0.15 else rng.choice(groups(party, waiting))
            routes = crossings(ice, group, group[0] in waiting, rng) if has_way(ice, group) else []
            route, ice = next(iter(routes), (None, ice))
            if route is None and stuck_for:
                break
            if route is None:
                continue
            squares = " ".join(f"{chr(97 + column)}{row + 1}" for column, row in route)
            screen = ask(" with ".join(one[0] for one in group) + " " + squares)
            assert read_ice(screen) == ice, screen
        check_crossing(before, screen, group, route)
        went = "crosses" if group[0] in waiting else "goes back"
        assert screen.split("\n")[0] == f"{' with '.join(one[0] for one in group)} {went}.", screen
        past.append(before)
        waiting ^= set(group)
        assert set(read_party(screen)) == waiting, screen
        assert ("Everyone is across" in screen) == (not waiting), screen
        if stuck_for or "Bottleneck" in screen:
            stuck_for += 1
            check_reason(screen, party, waiting)
            assert ask("hint").strip().endswith(f"Try: undo {stuck_for}"), screen
        is_near_end = len(waiting) <= 2 and sum(thickness >= 2 for thickness in ice.values()) <= 17
        if is_near_end and stuck_for <= 1:
            assert ("Bottleneck" in screen) != can_finish(ice, party, waiting), screen
            judged += 1
    assert waiting or ask("hint").strip().endswith("across already."), screen
    while past:
        count = rng.randint(1, len(past))
        assert scene_of(ask(f"undo {count}")) == scene_of(past[-count]), past[-count]
        del past[-count:]
    return judged


bridge_count = len(re.findall(r"^[> ] \d+\.", ask("bridges"), re.MULTILINE))
rng = random.Random(1)
judged = sum(play(n + 1, rng) for n in range(bridge_count) for _ in range(GAMES_PER_BRIDGE))
assert judged >= bridge_count * GAMES_PER_BRIDGE // 3, judged
for kind in "searched", "too thin", "counted", "going back":
    assert reasons[kind] >= GAMES_PER_BRIDGE // 10, reasons
print(f"checked the reasons of warnings: {dict(reasons)}")
print(f"judged {judged} positions")
finish()
