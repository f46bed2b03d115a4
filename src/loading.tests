import random
import ./bridges { bridges }
import ./dialog
import ./helpers { thin_channel, wander }

fn load(contents: Str) -> Game { game_from(bridge_file.parse(contents)) }

test "a file's crossings are made, and may end in a win or a dead end" {
  won = load("{thin_channel}cross Ada with PIP, a2, b2, c2, d2")
  expect won.turns.size == 2 and won.position.party.is_across()

  stuck = load("title T\nguide Ada 2 1\nwalker Bo 4 1\nice 4\ncross ada a1")
  expect judge_afresh(stuck.position) is :dead_end(_)
}

test "a refused crossing gets the words that typing it would" {
  earlier = each("", "bruno a1 b1 b2 c2 d2", "bruno a1 b1 b2 c2 d2; ada a2 b2 c2 d2")
  line = each("bruno a2", "ada", "ada a1 b2", "zed a1", "ada z9", "ada with bruno a1", "bruno d2")
  var session = dialog.new_session()
  for typed in earlier.split(';') { _ = dialog.respond(edit session, typed) }
  saved = bridge_file.write(session.game())
  [reason] = dialog.respond(edit session, line).lines else panic("it's refused in one line")
  expect load("{saved}\ncross {line}\ncross nobody") fails Flaw(found)
    and found == Flaw { reason, line_number: saved.lines().size + 2 }
}

test "a bridge that can't be crossed is refused before its crossings are looked at" {
  expect load("title T\ncross zed\nguide Ada 2 1\nice 9 1") fails Impassable { .. }
}

test "any game reads back exactly, with its crossings to undo" (seed: u64) {
  var rng = random.new(seed)
  var game = Game(rng.choice(bridges) else panic("there are nine"))
  wander(edit game, edit rng)
  expect load(bridge_file.write(game)) == game
}

test "any title and story that load are written back as they were" (title: Text, story: Text) {
  game = load("title {title}\nstory {story}\nguide Ada 1 1\nice 1") catch _ { return }
  expect load(bridge_file.write(game)) == game
}

test "a file with any bytes changed is loaded or refused" (changes: List<(u8, u8)>) {
  var contents = copy thin_channel.bytes
  for (at, byte) in changes.first_items(3) { contents[at % contents.size] = byte }
  game = game_from(bridge_file.parse(contents)) catch _ { return }
  expect load(bridge_file.write(game)) == game
}
