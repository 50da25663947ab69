// anotherway [--effort N] [--carry FILE] FILE...
import cli
import io
import system
import ./plan
import ./report
import ./resolve
import ./syntax { Mistake, Statement }

// No file is changed unless it has just been found to be one that may be replaced.
claim before io.save(path, _, _) { last may_replace(path) returned true }
claim never uses files except [files.read, io.save]

// Plans a day's cooking from recipes, a pantry and orders. Exits with 0 if every meal is covered,
// 1 if some aren't, 2 if a file can't be read or has a mistake, and 3 if the plan can't be printed
// or tomorrow's pantry can't be written.
data Options {
  files: Files,  // ingredients, recipes, diners, the pantry and orders, split up as you like
  effort: plan.Effort = 1,  // search N times as hard before giving up on a meal
  carry: cli.File?,  // write tomorrow's pantry to this file, which must be new or a pantry
}

type Files = List<cli.File> where it.size > 0

Options is cli.Cli { files as "FILE", carry as "--carry FILE" }

// Donations and orders add up, so a file that was read twice would double them.
data Repeat { first: Text, again: Text }

fn read_statements(files: [cli.File]) -> List<Statement> {
  var statements = List<Statement>(), names = Map<(Int, Int), Text>()
  for file in files {
    if io.stat(file.path()) is some(stat) {
      identity = (stat.device, stat.inode)
      if names.get(identity) is some(first) { fail Repeat { first, again: file.text() } }
      names[identity] = file.text()
    }

    statements.append(syntax.parse(file.text(), io.read_text(file.path())))
  }

  statements
}

// A name that can't be looked up isn't an input, since those have just been read.
fn is_same_file(output: cli.File, input: cli.File) -> Bool {
  io.is_same_file(output.path(), input.path()) catch _ { false }
}

// These are added to and never replaced, even if the shell has pointed them at a file.
const output_devices: List<Text> = ["/dev/stdout", "/dev/stderr", "/dev/fd/1", "/dev/fd/2"]

// Of the files that exist, only a pantry may be replaced. Fails if the name can't be looked up.
fn may_replace(path: Path) -> Bool {
  if output_devices.has(path.display()) { return true }
  stat = io.stat(path) else return true
  stat.kind is not :file or (syntax.is_pantry(io.read_text(path)) catch _ { false })
}

// The file is looked at again, since it may have changed while the plan was made and printed.
fn save_pantry(path: Path, text: Str) {
  if not may_replace(path) { fail io.error(path, :changed) }
  io.save(path, text)
}

fn complain(exit_code: u8, message: Str) -> u8 {
  io.report(exit_code, "anotherway: {system.unquoted_line(message)}")
}

fn main() -> u8 {
  options = cli.read<Options>("anotherway") catch e { return cli.report(e) }
  day = resolve.to_book(read_statements(options.files)) catch e {
    return match e {
      Mistake(mistake) => complain(2, "{mistake.place}: {mistake.message}")
      Repeat(repeat) =>
        complain(2, "{repeat.again} is the same file as {repeat.first}: give each file once")
      io.Error(error) => complain(2, "{error}")
    }
  }

  if options.carry is some(carry) {
    if options.files.first_where(file => is_same_file(carry, file)) is some(input) {
      return complain(2, "--carry {carry.text()} would replace the input file {input.text()}")
    }

    // A name that can't be looked up is reported after the plan, like any that can't be written.
    if not (may_replace(carry.path()) catch _ { true }) {
      return complain(2, "--carry {carry.text()} would replace a file that isn't a pantry")
    }

    if day.today is none {
      return complain(2, "--carry needs a line such as \"today 2027-01-12\"")
    }
  }

  made = plan.make(day, options.effort)
  io.write_stdout(report.write(made)) catch e { return complain(3, "the plan is incomplete: {e}") }
  if options.carry is some(carry) {
    save_pantry(carry.path(), report.pantry(made)) catch e {
      return complain(3, "tomorrow's pantry couldn't be written: {e}")
    }
  }

  if made.uncovered.is_empty() { 0 } else { 1 }
}
