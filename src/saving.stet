// Saves a puzzle and its key together, or not at all.
import file_changes
import file_details
import io
import ./places { Kind }

pub data Output {
  name: Text,  // the path as the user spelled it
  path: Path,
  svg: Text,
}

// Both outputs lead to one place.
pub data OnePlace {}

pub data NotSaved { cause: io.Error }

// An output, and what was at its place before anything was written.
type Target {
  name: Text,
  path: Path,
  svg: Text,
  kind: Kind,
  old_stat: io.Stat?,
  old_file: io.File?,  // stays readable after it's replaced; none if we may not read it
}

// If this fails, the files are as they were. No pair of renames is atomic, so where a failure only
// shows after one file has changed, that file is put back.
//
// However it ends, `saved` has the names of the outputs that are left saved or sent, in their
// order. A file whose own undoing failed is logged instead, since it may be old or new.
pub fn save_together(outputs: [Output], edit saved: List<Text>) {
  require outputs.size <= 2

  refuse_one_place(outputs)

  // Both places are looked at before a file is opened, or /dev/fd/3 could lead to that file.
  var targets = outputs.map(output => Target.of(output))
  for edit target in targets { target.open_old_file() }

  // Of two files, one that couldn't be put back is replaced last.
  targets.sort_by(target => (target.kind.turn, target.is_unreadable_file()))

  var begun = 0  // how many of the targets may have changed
  {
    if targets is [first, second] {
      second.write_after(() => {
        begun = 1
        first.write()
        saved = [first.name]

        // A disk that ignores case only shows that two names are one when the file exists.
        refuse_one_place(outputs)
        begun = 2
      })
    } else if targets is [only] {
      only.write_after(() => { begun = 1 })
    }
  } catch failure {
    undo(targets[..begun], edit saved) catch e {
      Log.line("cross-sums: couldn't undo the save of {e}")
    }

    fail failure
  }

  saved = outputs.map(output => output.name)
}

// If the second file has to stay new, so does the first, and the two still match.
fn undo(targets: [Target], edit saved: List<Text>) {
  for target in reverse targets {
    if not target.kind.can_be_put_back { continue }
    saved.retain(name => name != target.name)
    target.put_back()
  }
}

fn refuse_one_place(outputs: [Output]) {
  if outputs is [first, second] and places.are_same(first.path, second.path) { fail OnePlace {} }
}

fn Target.of(output: Output) -> Target {
  Output { name, path, svg } = output
  Target { name, path, svg, kind: places.kind_of(path), old_stat: io.stat(path), old_file: none }
}

fn Target.is_existing_file(self) -> Bool { @kind is :file and @old_stat is not none }

fn Target.open_old_file(edit self) {
  if not @is_existing_file() { return }
  @old_file = io.open(@path) catch io.Error { reason: :denied, .. } { return }
}

fn Target.is_unreadable_file(self) -> Bool { @is_existing_file() and @old_file is none }

// Names the path that the user gave, since an error may name where a link leads. One that has a
// remark after that path is kept whole.
fn Target.not_saved(self, cause: io.Error) -> NotSaved {
  has_remark = cause.path.starts_with("{@path} (")
  NotSaved { cause: if has_remark { cause } else { io.error(@path, cause.reason) } }
}

fn Target.write(self) {
  write_as(@kind, @path, @svg) catch e { fail @not_saved(e) }
}

fn write_as(kind: Kind, path: Path, svg: Str) {
  match kind {
    // A descriptor that wasn't open counts as a missing file, and save_with refuses it even if one
    // of our own files has taken its number since.
    :file => io.save_with(path, add => add(svg))

    // With no reader, save_or_print would end the program before anything was put back.
    :standard_output => io.write_stdout(svg)

    // save_or_print would sync it, which is refused for a file that can't outlast a power cut.
    :nameless_descriptor => {
      file = file_changes.create(path, durable: false)
      file.add(svg)
      file.close()
    }

    :other | :empty_descriptor | :filled_descriptor | :link_to_descriptor | :stream =>
      io.save_or_print(path, add => add(svg))
  }
}

// A file's whole draft is on the disk before `step` runs, so that only its rename is left.
fn Target.write_after(self, step: fn() fails NotSaved | OnePlace | io.Error) {
  if @kind is :file {
    file_changes.save_by_writer(@path, draft => {
      draft.add(@svg)
      draft.sync()
      step()
    }) catch io.Error(e) {
      fail @not_saved(e)
    }
  } else {
    step()
    @write()
  }
}

// Undoes a write that may have failed at any point.
fn Target.put_back(self) {
  require @kind.can_be_put_back

  if @kind is :empty_descriptor | :nameless_descriptor {
    io.open_to_write(@path, create: false).resize(0)
  } else if @was_replaced() {
    @put_back_file()
  }
}

// Whether the path now has a new file with our picture, and not one that another run has saved.
fn Target.was_replaced(self) -> Bool {
  stat = io.stat(@path)
  stat is not none and stat != @old_stat and io.read(@path) == @svg.bytes
}

fn Target.put_back_file(self) {
  if @old_stat is none { return io.remove(file_details.resolve_link(@path)) }
  some(old_file) = @old_file else fail io.error(@path, :denied)
  io.save_with(@path, add => old_file.read_with(chunk => add(chunk)))
}
