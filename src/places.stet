// What the paths that the user names lead to.
import file_details
import io

// Whether two paths lead to one place, which needn't exist yet.
pub fn are_same(first: Path, second: Path) -> Bool {
  // A path that can't be resolved is a stream, which exists, or else saving to it fails.
  io.is_same_file(first, second) or (have_same_full_name(first, second) catch _ { false })
}

fn have_same_full_name(first: Path, second: Path) -> Bool {
  // By itself, is_within doesn't follow a link to a file that's missing.
  (one, other) = (file_details.resolve_link(first), file_details.resolve_link(second))
  io.is_within(one, other) and io.is_within(other, one)
}
