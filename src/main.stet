// What the Ice Will Bear: a route puzzle that reads and prints whole lines.
import cli
import io
import ./dialog

// Get a party over a melting ice bridge. Type help in the game for the rules.
data Options {}

Options is cli.Cli

fn say(lines: [Text]) {
  claim io.printed() == lines.flat_map(line => "{line}\n".bytes) + "\n".bytes

  for line in lines { Console.print(line) }
  Console.print("")
}

fn play() {
  // Each line finds the session as the one before left it, so nothing else can bring ice back.
  claim before dialog.respond(session, _) {
    not dialog.respond called or (last dialog.respond(left, _) returned _ and left == session)
  }

  // Each line is answered as it was typed.
  claim before dialog.respond(_, text) {
    last io.Reader.read_line returned some(typed) and text == typed.utf8_lossy()
  }

  claim after io.Reader.read_line returned some(_) { dialog.respond called }

  // It goes on until the player quits or the input ends.
  claim if succeeds {
    (last io.Reader.read_line returned none)
      or (last dialog.respond returned reply and reply.is_last)
  }

  // Every reply is printed.
  claim after dialog.respond(_, _) returned reply { say(reply.lines) called }

  var session = dialog.new_session(), input = io.stdin()
  say(dialog.greeting(edit session))
  while input.read_line() is some(line) {
    reply = dialog.respond(edit session, line.utf8_lossy())
    say(reply.lines)
    if reply.is_last { return }
  }
}

fn main() -> u8 {
  _ = cli.read<Options>("ice") catch e { return cli.report(e) }
  play() catch e { return io.report(1, "ice: {e}") }
  0
}
