// Bridge files on the disk. Each failure is a Flaw, in words for the player.
import io
import system { FsError }
import ./bridge_file { Flaw, max_file_bytes }
import ./game { Game }

const lock_wait = 2s  // For another run that's saving the same file.
const something_else = Flaw { reason: "it holds something else." }

fn flaw_of(reason: FsError) -> Flaw {
  Flaw {
    reason: match reason {
      :missing | :not_folder => "there's no such file."
      :is_folder => "it's a folder."
      :not_file => "it isn't an ordinary file."
      :too_large => "it's larger than {max_file_bytes / 1024} KB."
      :denied => "you don't have permission."
      :full => "the disk is full."
      :read_only => "the disk is read-only."
      :invalid => "that isn't a usable name."
      :busy | :changed => "something else is using it."
      else => "the disk gave an error ({reason.name.replace("_", " ")})."
    },
  }
}

// The player may name any file. A pipe or a device is refused, since it could keep them waiting.
fn ordinary_path(file: Str) -> Path {
  path = system.any_path(file)
  if io.stat(path) is some(stat) and stat.kind != :file {
    fail io.error(path, if stat.kind == :folder { :is_folder } else { :not_file })
  }

  path
}

pub fn fetch(file: Str) -> List<u8> {
  claim never uses files except [files.read]

  io.read(ordinary_path(file), max_file_bytes) catch e { fail flaw_of(e.reason) }
}

// Returns what to write over a file's `contents`, which are none if it's new.
fn replacement(contents: [u8]?, game: Game) -> List<u8> {
  claim if contents is some(bytes) {
    succeeds
      == (bridge_file.parse(bytes) returns file
        and file.start.has_same_ice_and_party(game.bridge.start)
        and not file.strictly_extends_crossings(game))
  } else {
    succeeds
  }

  claim if succeeds { result == bridge_file.write(game).bytes }

  if contents is some(bytes) {
    file = bridge_file.parse(bytes) catch _ { fail something_else }
    if not file.start.has_same_ice_and_party(game.bridge.start) { fail something_else }
    if file.strictly_extends_crossings(game) {
      fail Flaw { reason: "it holds this game, played further." }
    }
  }

  bridge_file.write(game).into_bytes()
}

// The old file is replaced all at once, or else left whole.
pub fn store(file: Str, game: Game) {
  claim never uses files except [files.read, io.update]

  {
    path = ordinary_path(file)

    // An update fails before it looks if it can't write in the folder, so look first too.
    if io.exists(path) { _ = replacement(io.read(path, max_file_bytes), game) }
    io.update(path, max_file_bytes, lock_wait, contents => replacement(contents, game))
  } catch io.Error(e) {
    fail match e.reason {
      :too_large => something_else
      :missing | :not_folder => Flaw { reason: "there's no such folder." }
      else => flaw_of(e.reason)
    }
  }
}
