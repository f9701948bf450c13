// Saves a puzzle and its key together, or not at all.
import file_changes
import file_details
import io
import ./places { Kind }

pub data Output {
  name: Text,  // the path as the user spelled it
  path: Path,
  svg: Text,
}

pub type Cause =
  | one_place  // both outputs lead to it
  | io_error(io.Error)

// `left_saved` names the outputs that stay saved or sent all the same. A file whose own undoing
// failed is logged instead, since it may be old or new.
pub data NotSaved { cause: Cause, left_saved: List<Text> }

// An output, what was at its place before anything was written, and how far it has got.
type Target {
  output: Output,
  kind: Kind,
  old_stat: io.Stat?,
  old_file: io.File? = none,  // stays readable after it's replaced; none if we may not read it
  progress: Progress = :untouched,
}

type Progress = untouched | maybe_changed | saved

// If this fails, the files are as they were. No pair of renames is atomic, so where a failure only
// shows after one file has changed, that file is put back.
pub fn save_together(outputs: [Output]) {
  require outputs.size <= 2

  var targets = List<Target>()
  {
    targets = look_at(outputs)
    write_all(edit targets, outputs)
  } catch failure {
    undo(edit targets) catch e { Log.line("cross-sums: couldn't undo the save of {e}") }
    cause = match failure {
      Cause(cause) => cause
      io.Error(error) => Cause.io_error(error)
    }

    fail NotSaved { cause, left_saved: saved_names(targets) }
  }
}

// Returns the targets in the order that they're to be written.
fn look_at(outputs: [Output]) -> List<Target> {
  refuse_one_place(outputs)

  // Both places are looked at before a file is opened, or /dev/fd/3 could lead to that file.
  var targets = outputs.map(output => Target.of(output))
  for edit target in targets { target.open_old_file() }

  // Of two files, one that couldn't be put back is replaced last.
  targets.sort_by(target => (target.kind.turn, target.is_unreadable_file()))
  targets
}

fn write_all(edit targets: [Target], outputs: [Output]) {
  if targets.size == 1 {
    targets[0].write_after(() => {})
  } else if targets.size == 2 {
    targets.edit_two(0, 1, (first, second) => second.write_after(() => {
      first.write()

      // A disk that ignores case only shows that two names are one when the file exists.
      refuse_one_place(outputs)
    }))
  }
}

// If the second file has to stay new, so does the first, and the two still match.
fn undo(edit targets: [Target]) {
  for edit target in reverse targets {
    if target.progress != :untouched and target.kind.can_be_put_back { target.put_back() }
  }
}

fn saved_names(targets: [Target]) -> List<Text> {
  targets.filter_map(target => if target.progress == :saved { target.output.name } else { none })
}

fn refuse_one_place(outputs: [Output]) {
  if outputs is [first, second] and places.are_same(first.path, second.path) {
    fail Cause.one_place
  }
}

fn Target.of(output: Output) -> Target {
  Target { output, kind: places.kind_of(output.path), old_stat: io.stat(output.path) }
}

fn Target.is_existing_file(self) -> Bool { @kind is :file and @old_stat is not none }

fn Target.open_old_file(edit self) {
  if not @is_existing_file() { return }
  @old_file = io.open(@output.path) catch io.Error { reason: :denied, .. } { return }
}

fn Target.is_unreadable_file(self) -> Bool { @is_existing_file() and @old_file is none }

fn Target.write(edit self) {
  @progress = :maybe_changed
  write_as(@kind, @output.path, @output.svg) catch e { fail @output.cause_of(e) }
  @progress = :saved
}

fn write_as(kind: Kind, path: Path, svg: Str) {
  match kind {
    // A descriptor that wasn't open counts as a missing file, and save_with refuses it even if one
    // of our own files has taken its number since.
    :file => io.save_with(path, add => add(svg))

    // With no reader, save_or_print would end the program before anything was put back.
    :standard_output => io.write_stdout(svg)

    // save_or_print would sync it, which is refused for a file that can't outlast a power cut.
    :nameless_descriptor => {
      file = file_changes.create(path, durable: false)
      file.add(svg)
      file.close()
    }

    :other | :empty_descriptor | :filled_descriptor | :link_to_descriptor | :stream =>
      io.save_or_print(path, add => add(svg))
  }
}

// A file's whole draft is on the disk before `step` runs, so that only its rename is left.
fn Target.write_after(edit self, step: fn() fails Cause | io.Error) {
  if @kind is not :file {
    step()
    return @write()
  }

  file_changes.save_by_writer(@output.path, draft => {
    draft.add(@output.svg)
    draft.sync()
    step()
    @progress = :maybe_changed
  }) catch io.Error(e) {
    fail @output.cause_of(e)
  }

  @progress = :saved
}

// Names the path that the user gave, since an error may name where a link leads. One that has a
// remark after that path is kept whole.
fn Output.cause_of(self, error: io.Error) -> Cause {
  has_remark = error.path.starts_with("{@path} (")
  :io_error(if has_remark { error } else { io.error(@path, error.reason) })
}

// Undoes a write that may have failed at any point.
fn Target.put_back(edit self) {
  require @kind.can_be_put_back

  @progress = :maybe_changed
  if @kind is :empty_descriptor | :nameless_descriptor {
    io.open_to_write(@output.path, create: false).resize(0)
  } else if @was_replaced() {
    @put_back_file()
  }

  @progress = :untouched
}

// Whether the path now has a new file with our picture, and not one that another run has saved.
fn Target.was_replaced(self) -> Bool {
  stat = io.stat(@output.path)
  stat is not none and stat != @old_stat and io.read(@output.path) == @output.svg.bytes
}

fn Target.put_back_file(self) {
  path = @output.path
  if @old_stat is none { return io.remove(file_details.resolve_link(path)) }
  some(old_file) = @old_file else fail io.error(path, :denied)
  io.save_with(path, add => old_file.read_with(chunk => add(chunk)))
}
