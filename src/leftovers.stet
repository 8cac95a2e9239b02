// A save first writes a hidden file, and removes any of that name that a stopped save left behind.
// std doesn't say what that name is, so merges/saving.tests checks this against killed saves.
import file_details
import fnv
import io
import system

// How much of a file's name is in its hidden file's.
const max_name_bytes = 222

// Returns the files that saving `path` may remove. A save takes the first of its hidden names that
// isn't in use by another, so that's any of them up to the first that's free.
pub fn of_save(path: Path) -> List<Path> {
  target = file_details.resolve_link(path) catch e {
    // The save refuses such a path too, before it removes anything, and says more of why.
    if e.reason is :denied | :invalid | :not_folder { return [] }
    fail e
  }

  name = target.name() else return []
  whole = target.display()
  folder = whole.strip_suffix(system.decode_file_name(name.bytes)) else return []
  var found = List<Path>(), number = 1
  loop {
    // `stet check` can't trace this path, but the runtime allows it as part of saving `path`.
    hidden = system.any_path(folder + hidden_name(name.bytes, number))
    stat = io.stat_no_follow(hidden) else return found
    if stat.kind == :file { found.push(hidden) }
    number += 1
  }
}

fn hidden_name(name: [u8], number: Int) -> Text {
  // A long name isn't cut just before a byte that continues a character, even if it isn't UTF-8.
  var size = min(name.size, max_name_bytes)
  while size > max_name_bytes - 3 and name.get(size) is some(0x80..=0xbf) { size -= 1 }

  start = system.decode_file_name(name[..size])
  suffix = if number == 1 { "" } else { "-{number}" }
  ".{start}.{fnv.hash_64(name.lower_ascii()).hex(16)}{suffix}.saving~"
}

expect hidden_name([0x80; 240], 1).starts_with(".{system.decode_file_name([0x80; 219])}.")
