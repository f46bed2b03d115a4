// Bridge files on the disk. Each failure is a Flaw, in words for the player.
import io
import system { FsError }
import ./bridge_file { Flaw, max_file_bytes }

fn flaw_of(reason: FsError) -> Flaw {
  Flaw {
    reason: match reason {
      :missing | :not_folder => "there's no such file."
      :is_folder => "it's a folder."
      :not_file => "it isn't an ordinary file."
      :too_large => "it's larger than {max_file_bytes / 1024} KB."
      :denied => "you don't have permission."
      :invalid => "that isn't a usable name."
      :busy | :changed => "something else is using it."
      else => "the disk gave an error ({reason.name.replace("_", " ")})."
    },
  }
}

// The player may name any file. A pipe or a device is refused, since it could keep them waiting.
fn ordinary_path(file: Str) -> Path {
  path = system.any_path(file)
  if io.stat(path) is some(stat) and stat.kind != :file {
    fail io.error(path, if stat.kind == :folder { :is_folder } else { :not_file })
  }

  path
}

pub fn fetch(file: Str) -> List<u8> {
  claim never uses files except [files.read]

  io.read(ordinary_path(file), max_file_bytes) catch e { fail flaw_of(e.reason) }
}
