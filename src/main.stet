must only panic explicitly

import cli
import file_details
import io
import ./counting { Tally, no_report_is_lost }
import ./hidden_files { is_left_by_save }
import ./marc_input
import ./text_input

// Converts MARC 21 records between ISO 2709 files and editable text, and repairs damaged ones.
data Options { command: Command }

type Command =
  | to_text(Files)  // convert ISO 2709 records to text
  | to_marc(Files)  // convert text to ISO 2709 records
  | repair(Files)   // copy ISO 2709 records, and repair those whose fields are all there

data Files {
  input: cli.FileOrDash?,   // the file to read, if not standard input
  output: cli.FileOrDash?,  // the file to write, if not standard output
  rejects: cli.File?,       // the file to write each skipped record to, exactly as it was read
}

Options is cli.Cli { command as "COMMAND" }

Files is cli.Cli {
  input as "FILE", output as "-o --output FILE", rejects as "--rejects FILE"
}

const not_converted: u8 = 1
const could_not_run: u8 = 2

type Stop =
  | output_is_input
  | errors_go_to_input
  | errors_go_to_output
  | rejects_replace(Text)
  | save_deletes_input(Text)
  | no_records
  | nothing_converted
  | only_rejects

// The only way that a file is changed is by an all-or-nothing save of the output or the rejects,
// once the input has been checked against that same path. The output is saved at most once.
claim never uses files except [files.read, io.save_or_print, io.save_with]

claim before io.save_or_print(saved, _) {
  open_input(target: saved) returned _ and io.save_or_print never called
}

// `save_or_print` calls this too, for the output.
claim before io.save_with(saved, _, _) {
  check_rejects(rejects: saved) returned _ or open_input(target: some(saved)) returned _
}

claim before check_rejects(_, source, target) { open_input(source, target) returned _ }

const standard_input: Path = "/dev/stdin"
const standard_output: Path = "/dev/stdout"
const standard_error: Path = "/dev/stderr"

// A terminal or a socket can be both the input and the output, so only a regular file counts.
fn are_one_file(source: Path, target: Path) -> Bool {
  output = io.stat(target) else return false
  output.kind is :file and io.stat(source) is some(input) and input.is_same_file(output)
}

// Fails if the input is the output or standard error, even through a link or as in `< a.mrc` or
// `>> a.mrc`. So too if saving the output would replace the reports, or delete the input.
fn open_input(source: Path?, target: Path?) -> io.Reader {
  claim if succeeds {
    are_one_file(source else standard_input, target else standard_output) returned false
      and are_one_file(source else standard_input, standard_error) returned false
  }

  claim if succeeds and target is some(output) {
    are_one_file(standard_error, output) returned false
      and is_left_by_save(source else standard_input, output) returned false
  }

  if are_one_file(source else standard_input, standard_error) { fail Stop.errors_go_to_input }
  if are_one_file(source else standard_input, target else standard_output) {
    fail Stop.output_is_input
  }

  output = target else return io.reader_or_stdin(source)
  if are_one_file(standard_error, output) { fail Stop.errors_go_to_output }
  if is_left_by_save(source else standard_input, output) { fail Stop.save_deletes_input("output") }
  if source is some(path) {
    if io.is_same_file(path, output) { fail Stop.output_is_input }
    return io.reader(path)
  }

  redirected = io.open_stdin() else return io.stdin()
  if io.stat(output) is some(existing) and existing.is_same_file(redirected.stat()) {
    fail Stop.output_is_input
  }

  redirected.into_reader()
}

// True if saving to either path would create the same new file.
fn are_one_new_file(first: Path, second: Path) -> Bool {
  if io.stat(first) is not none or io.stat(second) is not none { return false }

  // A save follows a link that leads to nothing yet, and `is_within` doesn't.
  (one, other) = (file_details.resolve_link(first), file_details.resolve_link(second))
  io.is_within(one, other) and io.is_within(other, one)
}

// Fails if saving the rejects would replace the input, the output or the reports, or delete the
// input.
fn check_rejects(rejects: Path, source: Path?, target: Path?) {
  claim if succeeds {
    are_one_file(source else standard_input, rejects) returned false
      and are_one_file(target else standard_output, rejects) returned false
      and are_one_file(standard_error, rejects) returned false
      and is_left_by_save(source else standard_input, rejects) returned false
  }

  if are_one_file(source else standard_input, rejects) { fail Stop.rejects_replace("input") }
  if are_one_file(target else standard_output, rejects)
      or (target is some(output) and are_one_new_file(output, rejects)) {
    fail Stop.rejects_replace("output")
  }

  if are_one_file(standard_error, rejects) { fail Stop.rejects_replace("reports") }
  if is_left_by_save(source else standard_input, rejects) {
    fail Stop.save_deletes_input("rejects")
  }
}

// Like `io.save_with`, but with no path the rejects are dropped.
fn save_rejects<E>(rejects: Path?, fill: fn(fn([u8]) fails io.Error) fails E | io.Error) {
  if rejects is some(path) {
    io.save_with(path, fill: fill)
  } else {
    fill(_ => {})
  }
}

fn run(command: Command) -> Tally {
  claim if succeeds {
    marc_input.convert returned result or text_input.convert returned result
  }

  // Only the repair command repairs.
  claim before marc_input.convert(_, goal, _, _) { (goal is :repair) == (command is :repair(_)) }

  files = match command {
    :to_text(named) | :to_marc(named) | :repair(named) => named
  }

  source = files.input?.path()
  target = files.output?.path()
  rejects = files.rejects?.path()
  var input = open_input(source, target), tally = Tally {}
  if rejects is some(path) { check_rejects(path, source, target) }
  io.save_or_print(target, write => {
    // The save only goes ahead if this succeeds, so never without a record to put in the file.
    claim if succeeds { Tally.keep.calls.size > 0 }

    // Nor does it if any report or warning was lost.
    claim if succeeds { no_report_is_lost() }

    // These are saved first, so that the output is never replaced if they can't be.
    save_rejects(rejects, set_aside => {
      // This save only goes ahead if the input had a record, and no report was lost.
      claim if succeeds { Tally.keep.calls.size + Tally.skip.calls.size > 0 }

      claim if succeeds { no_report_is_lost() }

      tally = match command {
        :to_text(_) => marc_input.convert(edit input, :text, write, set_aside)
        :to_marc(_) => text_input.convert(edit input, write, set_aside)
        :repair(_) => marc_input.convert(edit input, :repair, write, set_aside)
      }

      // Either a step before this one has failed, or the input is probably the wrong file.
      if tally.total() == 0 { fail Stop.no_records }
    })

    if tally.converted == 0 {
      fail if rejects is none { Stop.nothing_converted } else { Stop.only_rejects }
    }
  })

  tally
}

fn main() -> u8 {
  // A script can trust an exit code of 0 to mean that something converted, and nothing was skipped.
  claim if result == 0 {
    run never failed and every run returned tally { tally.converted > 0 and tally.skipped == 0 }
  }

  options = cli.read<Options>("marc") catch e { return cli.report(e) }
  tally = run(options.command) catch e {
    return match e {
      Stop(:output_is_input) => io.report(could_not_run, "marc: the output would replace the input")
      Stop(:errors_go_to_input) => could_not_run  // A message would go there too.
      Stop(:errors_go_to_output) =>
        io.report(could_not_run, "marc: the output would replace the reports")
      Stop(:rejects_replace(other)) =>
        io.report(could_not_run, "marc: the rejects would replace the {other}")
      Stop(:save_deletes_input(saved)) => io.report(
        could_not_run,
        "marc: saving the {saved} would delete the input, so save to another name",
      )
      Stop(:no_records) =>
        io.report(not_converted, "marc: the input has no records, so nothing was written")
      Stop(:nothing_converted) =>
        io.report(not_converted, "marc: no record converted, so nothing was written")
      Stop(:only_rejects) =>
        io.report(not_converted, "marc: no record converted, so only the rejects were written")
      io.Error(reason) => io.report(could_not_run, "marc: {reason}")
    }
  }

  if tally.repaired > 0 {
    io.print_error("marc: repaired {tally.repaired} of {tally.total()} records")
  }

  if tally.skipped == 0 { return 0 }
  io.report(not_converted, "marc: skipped {tally.skipped} of {tally.total()} records")
}
