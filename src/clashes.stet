// Refuses a run that would harm one of its own files, because that file has two roles.
import file_details
import io
import ./hidden_files { is_left_by_save }

// The reports are standard error.
pub type Role = input | output | rejects | reports

pub type Clash = replaces(written: Role, other: Role) | deletes_input(saved: Role)

// In this module, `source` and `target` are the input and the output, or none for these streams.
const standard_input: Path = "/dev/stdin"
const standard_output: Path = "/dev/stdout"
const standard_error: Path = "/dev/stderr"

// Fails if writing the reports or the output would harm another file, even through a link or as in
// `< a.mrc` or `>> a.mrc`.
pub fn check_output(source: Path?, target: Path?) {
  claim if succeeds {
    are_one_file(source else standard_input, target else standard_output) returned false
      and are_one_file(source else standard_input, standard_error) returned false
  }

  claim if succeeds and target is some(output) {
    check_save(:output, output, source, target) returned _
  }

  // This comes first, since any other refusal would be written to the input.
  input = source else standard_input
  if are_one_file(input, standard_error) { fail Clash.replaces(:reports, :input) }

  output = target else {
    if are_one_file(input, standard_output) { fail Clash.replaces(:output, :input) }
    return
  }

  check_save(:output, output, source, target)

  // That only looks at regular files. This adds a pipe or a device that's named as both.
  if source is some(path) and io.is_same_file(path, output) { fail Clash.replaces(:output, :input) }
}

// `check_output` finds a redirected input through /dev/stdin, which not every system has. This asks
// the open file itself.
pub fn check_redirected_input(redirected: io.File, output: Path) {
  if io.stat(output) is some(existing) and existing.is_same_file(redirected.stat()) {
    fail Clash.replaces(:output, :input)
  }
}

// Fails if saving the file that has this role, at `saved`, would replace any other file of the run,
// or delete the input.
pub fn check_save(role: Role, saved: Path, source: Path?, target: Path?) {
  claim if succeeds {
    are_one_file(source else standard_input, saved) returned false
      and (role is :output or are_one_file(target else standard_output, saved) returned false)
      and are_one_file(standard_error, saved) returned false
      and is_left_by_save(source else standard_input, saved) returned false
  }

  input = source else standard_input
  if are_one_file(input, saved) { fail Clash.replaces(role, :input) }
  if role is not :output and is_output(saved, target) { fail Clash.replaces(role, :output) }
  if are_one_file(standard_error, saved) { fail Clash.replaces(role, :reports) }
  if is_left_by_save(input, saved) { fail Clash.deletes_input(role) }
}

// Unlike the run's other files, the output may not exist yet.
fn is_output(path: Path, target: Path?) -> Bool {
  are_one_file(target else standard_output, path)
    or (target is some(output) and are_one_new_file(output, path))
}

// A terminal or a socket can be both the input and the output, so only a regular file counts.
fn are_one_file(other: Path, written: Path) -> Bool {
  file = io.stat(written) else return false
  file.kind is :file and io.stat(other) is some(found) and found.is_same_file(file)
}

// True if saving to either path would create the same new file.
fn are_one_new_file(first: Path, second: Path) -> Bool {
  if io.stat(first) is not none or io.stat(second) is not none { return false }

  // A save follows a link that leads to nothing yet, and `is_within` doesn't.
  (one, other) = (file_details.resolve_link(first), file_details.resolve_link(second))
  io.is_within(one, other) and io.is_within(other, one)
}
