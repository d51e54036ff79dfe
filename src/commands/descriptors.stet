// Tells whether a path is a name for an open descriptor, however it's spelled.
//
// On Linux every such name comes down to a link in /proc that has a number for its name, such as
// /proc/self/fd/3. Asking the system where a path leads would skip over that link, so this looks at
// each name on the way.
import file_details
import system

// Linux follows no more for one path, so a path with more can't be opened at all.
const most_links = 40

// What a path goes through, as far as the first descriptor.
pub data Way { descriptor: Path? = none, has_link_in_proc: Bool = false }

pub fn way_to(path: Path) -> Way {
  claim never uses files except [file_details.metadata, file_details.link_target]

  // Each is a path to go along, and the folder that it starts from.
  var pending: List<(Text, Text)> = [(path.display(), "")], followed = 0, way = Way {}
  while followed <= most_links and pending.pop() is some((text, start)) {
    var folder = if text.starts_with("/") { "" } else { copy start }
    for name in text.split('/') {
      step = system.any_path(folder + name)
      if not name.is_empty()
          and file_details.metadata(step, false) is some(found)
          and found.kind == :link {
        if found.device == file_details.metadata("/proc/self", false)?.device {
          way.has_link_in_proc = true
          if is_descriptor(step) { return Way { ..way, descriptor: step } }
        } else {
          pending.push((system.decode_file_name(file_details.link_target(step)), folder))
          followed += 1
        }
      }

      folder.add("{name}/")
    }
  }

  way
}

// The other links in /proc have names such as self, cwd and root.
fn is_descriptor(link_in_proc: Path) -> Bool {
  link_in_proc.display().bytes.last() is some(byte) and byte.is_digit()
}
