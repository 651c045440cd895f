must only panic explicitly

import cli
import io
import ./clashes { Clash, check_output, check_save }
import ./counting { Tally, no_report_is_lost }
import ./marc_input
import ./text_input

// Converts MARC 21 records between ISO 2709 files and editable text, and repairs damaged ones.
data Options { command: Command }

type Command =
  | to_text(Files)  // convert ISO 2709 records to text
  | to_marc(Files)  // convert text to ISO 2709 records
  | repair(Files)   // copy ISO 2709 records, and repair those whose fields are all there

data Files {
  input: cli.FileOrDash?,   // the file to read, if not standard input
  output: cli.FileOrDash?,  // the file to write, if not standard output
  rejects: cli.File?,       // the file to write each skipped record to, exactly as it was read
}

Options is cli.Cli { command as "COMMAND" }

Files is cli.Cli {
  input as "FILE", output as "-o --output FILE", rejects as "--rejects FILE"
}

const not_converted: u8 = 1
const could_not_run: u8 = 2

// Why a run that could read its input saves no output.
type Stop = no_records | nothing_converted | only_rejects

// The only way that a file is changed is by an all-or-nothing save of the output or the rejects,
// once the input has been checked against that same path. The output is saved at most once.
claim never uses files except [files.read, io.save_or_print, io.save_with]

claim before io.save_or_print(saved, _) {
  open_input(target: saved) returned _ and io.save_or_print never called
}

// `save_or_print` calls this too, for the output.
claim before io.save_with(saved, _, _) {
  check_save(:rejects, saved) returned _ or open_input(target: some(saved)) returned _
}

// The checks are all made against the input that's opened.
claim before open_input(source, target) { check_output(source, target) returned _ }

claim before check_save(role, _, source, target) {
  role is :output or open_input(source, target) returned _
}

// A redirected input can only be opened once, so its own check has to be made here.
fn open_input(source: Path?, target: Path?) -> io.Reader {
  if source is none and target is some(output) and io.open_stdin() is some(redirected) {
    clashes.check_redirected_input(redirected, output)
    return redirected.into_reader()
  }

  io.reader_or_stdin(source)
}

// Like `io.save_with`, but with no path the rejects are dropped.
fn save_rejects<E>(rejects: Path?, fill: fn(fn([u8]) fails io.Error) fails E | io.Error) {
  if rejects is some(path) {
    io.save_with(path, fill: fill)
  } else {
    fill(_ => {})
  }
}

fn run(command: Command) -> Tally {
  claim if succeeds {
    marc_input.convert returned result or text_input.convert returned result
  }

  // Only the repair command repairs.
  claim before marc_input.convert(_, goal, _, _) { (goal is :repair) == (command is :repair(_)) }

  files = match command {
    :to_text(named) | :to_marc(named) | :repair(named) => named
  }

  source = files.input?.path()
  target = files.output?.path()
  rejects = files.rejects?.path()
  check_output(source, target)
  var input = open_input(source, target), tally = Tally {}
  if rejects is some(path) { check_save(:rejects, path, source, target) }
  io.save_or_print(target, write => {
    // The save only goes ahead if this succeeds, so never without a record to put in the file.
    claim if succeeds { Tally.keep.calls.size > 0 }

    // Nor does it if any report or warning was lost.
    claim if succeeds { no_report_is_lost() }

    // These are saved first, so that the output is never replaced if they can't be.
    save_rejects(rejects, set_aside => {
      // This save only goes ahead if the input had a record, and no report was lost.
      claim if succeeds { Tally.keep.calls.size + Tally.skip.calls.size > 0 }

      claim if succeeds { no_report_is_lost() }

      tally = match command {
        :to_text(_) => marc_input.convert(edit input, :text, write, set_aside)
        :to_marc(_) => text_input.convert(edit input, write, set_aside)
        :repair(_) => marc_input.convert(edit input, :repair, write, set_aside)
      }

      // Either a step before this one has failed, or the input is probably the wrong file.
      if tally.total() == 0 { fail Stop.no_records }
    })

    if tally.converted == 0 {
      fail if rejects is none { Stop.nothing_converted } else { Stop.only_rejects }
    }
  })

  tally
}

fn main() -> u8 {
  // A script can trust an exit code of 0 to mean that something converted, and nothing was skipped.
  claim if result == 0 {
    run never failed and every run returned tally { tally.converted > 0 and tally.skipped == 0 }
  }

  options = cli.read<Options>("marc") catch e { return cli.report(e) }
  tally = run(options.command) catch e {
    return match e {
      Clash(:replaces(:reports, :input)) => could_not_run  // A message would go there too.
      Clash(:replaces(written, other)) =>
        io.report(could_not_run, "marc: the {written.name} would replace the {other.name}")
      Clash(:deletes_input(saved)) => io.report(
        could_not_run,
        "marc: saving the {saved.name} would delete the input, so save to another name",
      )
      Stop(:no_records) =>
        io.report(not_converted, "marc: the input has no records, so nothing was written")
      Stop(:nothing_converted) =>
        io.report(not_converted, "marc: no record converted, so nothing was written")
      Stop(:only_rejects) =>
        io.report(not_converted, "marc: no record converted, so only the rejects were written")
      io.Error(reason) => io.report(could_not_run, "marc: {reason}")
    }
  }

  if tally.repaired > 0 {
    io.print_error("marc: repaired {tally.repaired} of {tally.total()} records")
  }

  if tally.skipped == 0 { return 0 }
  io.report(not_converted, "marc: skipped {tally.skipped} of {tally.total()} records")
}
