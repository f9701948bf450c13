// What the paths that the user names lead to.
import file_details
import io
import system

// A place's kind settles how it's written, when, and whether that can be undone.
//
// Places are written in the order of their turns. Those before a file's turn can't be tried out
// with a draft, so they go before any file is replaced. What a stream is sent can't be taken back,
// so it's last.
pub table Kind        | turn: Int | can_be_put_back: Bool {
  other               | 0         | false  // a terminal or /dev/null, or a refused place
  empty_descriptor    | 1         | true   // an open file, such as /dev/fd/3, written in place
  nameless_descriptor | 1         | true   // the same, but no folder lists it
  filled_descriptor   | 1         | false  // an open file that isn't empty, which is refused
  file                | 2         | true   // replaced or created by renaming a draft
  link_to_descriptor  | 3         | false  // refused, unless it leads to standard error
  standard_output     | 4         | false  // by one of its own two names
  stream              | 4         | false  // a pipe, or a standard stream by any other name
}

pub fn kind_of(path: Path) -> Kind {
  if kind_by_name(path) is some(kind) { return kind }

  stat = io.stat(path) else return :file
  resolved = resolved_kind(path)
  if resolved == :file { return :file }
  if stat.kind is :pipe or is_standard_output(path) { return :stream }
  if resolved is none { return :link_to_descriptor }
  if stat.kind is not :file or resolved != :link { return :other }
  if stat.size > 0 { return :filled_descriptor }
  if is_nameless(path) { :nameless_descriptor } else { :empty_descriptor }
}

// io.save_or_print knows these by name, even on a machine that has no such files.
fn kind_by_name(path: Path) -> Kind? {
  match path.display() {
    "/dev/stdout" | "/dev/fd/1" => :standard_output
    "/dev/stderr" | "/dev/fd/2" => :stream
    else => none
  }
}

// Follows links as a save does. It stops at a descriptor, which is a :link, and returns none for a
// link to one.
fn resolved_kind(path: Path) -> system.FileKind? {
  target = file_details.resolve_link(path) catch io.Error { reason: :denied, .. } { return none }
  io.stat_no_follow(target)?.kind
}

fn is_nameless(path: Path) -> Bool { file_details.metadata(path, follow: true)?.links == 0 }

// Whether the path leads to standard output, by any name.
pub fn is_standard_output(path: Path) -> Bool {
  kind_by_name(path) == :standard_output or io.is_same_file(path, "/dev/stdout")
}

// Whether two paths lead to one place, which needn't exist yet.
pub fn are_same(first: Path, second: Path) -> Bool {
  // A path that can't be resolved is a stream, which exists, or else saving to it fails.
  io.is_same_file(first, second) or (have_same_full_name(first, second) catch _ { false })
}

fn have_same_full_name(first: Path, second: Path) -> Bool {
  // By itself, is_within doesn't follow a link to a file that's missing.
  (one, other) = (file_details.resolve_link(first), file_details.resolve_link(second))
  io.is_within(one, other) and io.is_within(other, one)
}
