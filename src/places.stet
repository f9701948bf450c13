// What the paths that the user names lead to.
import file_details
import io
import system

// The kinds are in the order that they're written. The first two can't be tried out with a draft,
// so they go before any file is replaced. What a stream is sent can't be taken back, so it's last.
pub type Kind =
  | other  // a terminal, /dev/null, or something that will be refused, such as a folder
  | descriptor  // a file that's written in place, as with /dev/fd/3
  | file  // a file that's replaced or created by renaming a draft
  | link_to_descriptor  // refused, unless it leads to standard error
  | stream  // a pipe or a standard stream

pub fn kind_of(path: Path) -> Kind {
  // io.save_or_print knows these by name, even on a machine that has no such files.
  if path.display() is "/dev/stdout" | "/dev/fd/1" | "/dev/stderr" | "/dev/fd/2" { return :stream }

  stat = io.stat(path) else return :file
  resolved = resolved_kind(path)
  if resolved == :file { return :file }
  if stat.kind is :pipe or is_standard_output(path) { return :stream }
  if resolved is none { return :link_to_descriptor }
  if stat.kind is :file and resolved == :link { :descriptor } else { :other }
}

// Follows links as a save does. It stops at a descriptor, which is a :link, and returns none for a
// link to one.
fn resolved_kind(path: Path) -> system.FileKind? {
  target = file_details.resolve_link(path) catch io.Error { reason: :denied, .. } { return none }
  io.stat_no_follow(target)?.kind
}

pub fn spells_standard_output(path: Path) -> Bool { path.display() is "/dev/stdout" | "/dev/fd/1" }

pub fn is_standard_output(path: Path) -> Bool {
  spells_standard_output(path) or io.is_same_file(path, "/dev/stdout")
}

// Whether the path leads to an open file that no folder lists, such as one that's been removed.
pub fn is_nameless(path: Path) -> Bool { file_details.metadata(path, follow: true)?.links == 0 }

// Whether two paths lead to one place, which needn't exist yet.
pub fn are_same(first: Path, second: Path) -> Bool {
  // A path that can't be resolved is a stream, which exists, or else saving to it fails.
  io.is_same_file(first, second) or (have_same_full_name(first, second) catch _ { false })
}

fn have_same_full_name(first: Path, second: Path) -> Bool {
  // By itself, is_within doesn't follow a link to a file that's missing.
  (one, other) = (file_details.resolve_link(first), file_details.resolve_link(second))
  io.is_within(one, other) and io.is_within(other, one)
}
