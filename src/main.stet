// The command: reads three levels, and writes their merge.

import cli
import io
import system
import ./choices { Choice }
import ./legend
import ./level { Level }
import ./merge { Merged }
import ./report
import ./settling

// Merges two edited copies of a level. Exits with 0 if the merge is clean, with 1 if it has
// conflicts, and with 2 if it couldn't be done.
data Options {
  base: cli.File,         // the original level
  ours: cli.File,         // one edited copy, whose tile is shown where there's a conflict
  theirs: cli.File,       // the other edited copy
  out: cli.File?,         // write the result to FILE, and not to standard output
  conflicts: cli.File?,   // write the [conflicts] section to FILE, and not after the level
  choices: List<Choice>,  // let ours or theirs win all the conflicts, or one at :ROW,COLUMN
}

Options is cli.Cli {
  base as "BASE",
  ours as "OURS",
  theirs as "THEIRS",
  out as "-o --out FILE",
  conflicts as "--conflicts FILE",
  choices as "--take SIDE[:ROW,COLUMN]"
}

const exit_clean: u8 = 0
const exit_conflicts: u8 = 1
const exit_trouble: u8 = 2

data Trouble { message: Text }

// A merge never damages its inputs. It writes only its outputs, and only after every file that it
// has read was found to be some other file.
claim never uses files except [
  io.read_text,
  io.is_same_file,
  io.is_within,
  io.exists,
  io.stat,
  io.save_or_print,
]

claim before io.save_or_print(out, _) {
  if out is some(target) {
    every io.read_text(input, _) returned _ { io.is_same_file(input, target) returned false }
  }
}

// A merge that can't be done writes nothing.
claim before io.save_or_print(_, _) { settling.settle returned _ }

fn read_level(path: Path, name: Str, out: Path?, conflicts: Path?) -> Level {
  text = io.read_text(path)
  if out is some(target) and io.is_same_file(path, target) {
    fail Trouble { message: "{name} is an input, so --out can't replace it" }
  }

  if conflicts is some(target) and io.is_same_file(path, target) {
    fail Trouble { message: "{name} is an input, so --conflicts can't replace it" }
  }

  level.parse(text) catch e {
    fail Trouble { message: "{name}:{e.line}: {e.problem.message()}" }
  }
}

// Fails if saving one would replace the other. A stream, such as a terminal, can take both.
fn check_apart(out: Path?, conflicts: Path) {
  level_path: Path = out else "/dev/stdout"
  is_one_file = match io.stat(conflicts) {
    some(stat) => stat.kind is :file and io.is_same_file(level_path, conflicts)
    none => out is some(path)
      and not io.exists(path)
      and io.is_within(path, conflicts)
      and io.is_within(conflicts, path)
  }

  if is_one_file {
    fail Trouble { message: "--conflicts names the file that the level goes to" }
  }
}

// The conflicts are saved once the level's output is open, and before the level is written. So if
// either can't be opened, neither changes, and a new level never has old marks beside it.
fn write_result(merged: Merged, out: Path?, conflicts: Path?) {
  // The usual result is the two parts, with a blank line between them.
  claim if succeeds and out is none and conflicts is none {
    io.printed() == (merged.level.to_text() + "\n" + report.conflicts_section(merged)).bytes
  }

  claim if succeeds and conflicts is some(file) { io.save_or_print(file, _) returned _ }

  level_text = merged.level.to_text()
  section = report.conflicts_section(merged)
  io.save_or_print(out, add => {
    if conflicts is some(file) {
      check_apart(out, file)
      io.save_or_print(file, add_to_file => add_to_file(section))
      check_apart(out, file)  // A link to a new file only leads there now.
      add(level_text)
    } else {
      add(level_text)
      add("\n")
      add(section)
    }
  })
}

fn run(options: Options) -> u8 {
  // It exits with 0 only for a merge that has no conflicts, and otherwise with 1.
  claim if succeeds {
    last settling.settle returned settled
      and result == if settled.merged.conflicts.is_empty() { 0 } else { 1 }
  }

  // Old marks never linger, even after a clean merge.
  claim if succeeds and options.conflicts is some(file) {
    io.save_or_print(file.path(), _) returned _
  }

  out = options.out?.path()
  conflicts = options.conflicts?.path()
  base = read_level(options.base.path(), "{options.base}", out, conflicts)
  ours = read_level(options.ours.path(), "{options.ours}", out, conflicts)
  theirs = read_level(options.theirs.path(), "{options.theirs}", out, conflicts)
  settled = settling.settle(base, ours, theirs, options.choices) catch e {
    message = match e {
      legend.OutOfSymbols(_) => "the legends use every character, and another is needed"
      choices.Refusal(reason) => report.refusal(reason)
    }

    fail Trouble { message }
  }

  write_result(settled.merged, out, conflicts)
  for line in report.summary(settled) { io.print_error(line) }
  if settled.merged.conflicts.is_empty() { exit_clean } else { exit_conflicts }
}

fn main() -> u8 {
  options = cli.read<Options>("levelmerge") catch e { return cli.report(e) }
  run(options) catch e {
    message = match e {
      Trouble(trouble) => trouble.message
      io.Error(error) => "{error.unquoted()}"
    }

    io.report(exit_trouble, "levelmerge: {system.unquoted_line(message)}")
  }
}
