// Saves two files that belong together. They can't be replaced in one step, so both are written in
// full before either is replaced, and a Backup covers the few failures that can come after that.
import file_changes
import file_details
import io
import ./messages { Failure }

pub data Output { path: Path, text: Text }

pub fn refuse_to_overwrite(output: Path, input: Path) {
  is_same = io.is_same_file(output, input) catch e { fail Failure.write_failed(e.unquoted()) }
  if is_same {
    fail Failure.bad_input("saving {output} would overwrite {input}")
  }
}

// Saves both files, or leaves both as they were.
pub fn save_both(svg: Output, csv: Output) {
  claim save_together.calls.size <= 1
  claim if succeeds {
    save_together(svg, csv) returned _ and put_back_or_warn never called
  }

  (old_svg, old_csv) = (Backup(svg.path), Backup(csv.path)) catch e {
    fail Failure.write_failed(e.unquoted())
  }

  {
    save_together(svg, csv) catch e { fail Failure.write_failed(e.unquoted()) }

    // If the file is new, two names for it can only be recognized now that it exists.
    refuse_to_overwrite(csv.path, svg.path)
  } catch failure {
    put_back_or_warn(old_svg, svg)
    put_back_or_warn(old_csv, csv)
    fail failure
  }
}

fn put_back_or_warn(backup: Backup, output: Output) {
  backup.put_back(output) catch e { messages.print("a file may have changed: {e.unquoted()}") }
}

fn save_together(first: Output, second: Output) {
  claim if succeeds {
    (save(first) returned _ or save_around(output: first) returned true)
      and (save(second) returned _ or save_around(output: second) returned true)
  }

  if save_around(first, () => save(second)) { return }
  if save_around(second, () => save(first)) { return }
  save(first)
  save(second)
}

fn save(output: Output) {
  claim if succeeds { io.save_or_print(output.path, _) returned _ }

  io.save_or_print(output.path, add => add(output.text))
}

// Writes the output to a hidden file, calls `meanwhile`, and only then puts that file in place.
// Returns false if it can't begin, as for a pipe. `save` then writes there, or says what's wrong.
fn save_around(output: Output, meanwhile: fn() fails io.Error) -> Bool {
  claim if succeeds and result { file_changes.save_by_writer(path: output.path) returned _ }

  var has_begun = false
  file_changes.save_by_writer(output.path, writer => {
    has_begun = true
    writer.add(output.text)
    writer.sync()
    meanwhile()
  }) catch e {
    if has_begun { fail e }
    return false
  }

  true
}

// What was at a path before a save. An open file can still be read after it has been replaced.
type Backup { stat: io.Stat?, file: io.File? }

fn Backup.new(path: Path) -> Backup {
  stat = io.stat(path)
  if stat?.kind != :file { return Backup { stat, file: none } }

  // A file that can't be read may still be saved over.
  file = io.open(path) catch io.Error { reason: :denied, .. } { return Backup { stat, file: none } }
  Backup { stat, file }
}

// Undoes the save of `output`, if there was one. It leaves alone what anyone else has saved since.
fn Backup.put_back(self, output: Output) {
  now = io.stat(output.path) else return
  if now.kind is not :file or (@stat is some(before) and before.is_same_file(now)) { return }
  if io.read(output.path) != output.text.bytes { return }

  if @stat is none {
    // If the path is a link, the save made the file that it leads to.
    io.remove(file_details.resolve_link(output.path))
  } else {
    file = @file else fail io.error(output.path, :denied)
    io.save(output.path, file.read_all())
  }
}
