// anotherway [--effort N] FILE...
import cli
import io
import system
import ./plan
import ./report
import ./resolve
import ./syntax { Mistake, Statement }

// Plans a day's cooking from recipes, a pantry and orders. Exits with 0 if every meal is covered,
// 1 if some aren't, 2 if a file can't be read or has a mistake, and 3 if the plan can't be printed.
data Options {
  files: Files,  // ingredients, recipes, diners, the pantry and orders, split up as you like
  effort: plan.Effort = 1,  // search N times as hard before giving up on a meal
}

type Files = List<cli.File> where it.size > 0

Options is cli.Cli { files as "FILE" }

// Donations and orders add up, so a file that was read twice would double them.
data Repeat { first: Text, again: Text }

fn read_statements(files: [cli.File]) -> List<Statement> {
  var statements = List<Statement>(), names = Map<(Int, Int), Text>()
  for file in files {
    if io.stat(file.path()) is some(stat) {
      identity = (stat.device, stat.inode)
      if names.get(identity) is some(first) { fail Repeat { first, again: file.text() } }
      names[identity] = file.text()
    }

    statements.append(syntax.parse(file.text(), io.read_text(file.path())))
  }

  statements
}

fn complain(exit_code: u8, message: Str) -> u8 {
  io.report(exit_code, "anotherway: {system.unquoted_line(message)}")
}

fn main() -> u8 {
  options = cli.read<Options>("anotherway") catch e { return cli.report(e) }
  day = resolve.to_book(read_statements(options.files)) catch e {
    return match e {
      Mistake(mistake) => complain(2, "{mistake.place}: {mistake.message}")
      Repeat(repeat) =>
        complain(2, "{repeat.again} is the same file as {repeat.first}: give each file once")
      io.Error(error) => complain(2, "{error}")
    }
  }

  made = plan.make(day, options.effort)
  io.write_stdout(report.write(made)) catch e { return complain(3, "the plan is incomplete: {e}") }
  if made.uncovered.is_empty() { 0 } else { 1 }
}
