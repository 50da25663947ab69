// Tests of the command's arguments, input and exit codes. They run the real main on a simulated
// machine, as other modules' tests do through `with_tool` and `expect_run`.
import tasks
import server/scenarios { CommandResult, run_command, start_command, write_file }

const kitchen: [u8] = embed "../examples/kitchen.txt"
const friday: [u8] = embed "../examples/friday.txt"
const friday_plan: [u8] = embed "../examples/friday.plan"

pub fn with_tool(scene: fn()) {
  scenarios.run(main, autostart: false, files: [("kitchen", kitchen), ("friday", friday)], scene)
}

pub fn expect_run(day: Str, expected: CommandResult) {
  with_tool(() => {
    write_file("day", day)
    expect run_command("day") == expected
  })
}

test "the example's plan is printed, and its uncovered meal makes the exit code 1" with scenarios {
  with_tool(() => {
    expect run_command("kitchen friday")
      == CommandResult { exit_code: 1, stdout: friday_plan.utf8_lossy() }
  })
}

test "a day with every meal covered exits with 0, and empty sections are left out" with scenarios {
  with_tool(() => {
    write_file("day", "plain pear\npantry\n 3 pear\ndiner Al excludes nothing\norders\n Al: pear")
    stdout = """
      Covered 1 of 1 meal.

      MEALS, each only from the batch that's named
        Al  1 pear

      PICKING LIST
        1  pear  leaves 2

      """
    expect run_command("day") == CommandResult { stdout }

    write_file("empty", "")
    expect run_command("empty") == CommandResult { stdout: "Covered 0 of 0 meals.\n" }
  })
}

test "bad input exits with 2, and no plan is printed" with scenarios {
  with_tool(() => {
    write_file("new", "\ndiner Gus excludes mlik")
    stderr = `anotherway: new:2: "mlik" is excluded but isn't recorded: `
      + "check its spelling, or list it as plain\n"
    expect run_command("kitchen friday new") == CommandResult { exit_code: 2, stderr }
    expect run_command("kitchen x")
      == CommandResult { exit_code: 2, stderr: "anotherway: \"x\": no such file or folder\n" }
    expect run_command("").exit_code == 2
  })
}

test "a plan that can't be printed exits with 3" with scenarios {
  with_tool(() => {
    process = start_command("kitchen friday")
    process.close_output()
    expect process.wait_for_exit(1m) == 3
  })
}

test "damaged input is refused or planned, with no panic or hang" (position: u16, new_byte: u8?) {
  var input = concat([kitchen, friday])
  index = Int(position) % input.size
  if new_byte is some(byte) { input[index] = byte } else { input.truncate(index) }
  day = resolve.to_book(syntax.parse("day", input.utf8_lossy())) catch _ { return }
  _ = tasks.isolated(
    limits: tasks.Limits { cpu: :total(10s), memory: 1 << 28 },
    () => report.write(plan.make(day)).size,
  )
}

test "a pantry that's named twice isn't counted twice" with scenarios {
  with_tool(() => {
    stderr = "anotherway: friday is the same file as friday: give each file once\n"
    expect run_command("kitchen friday friday") == CommandResult { exit_code: 2, stderr }
  })
}

test "a number at the start of a name is read as an amount, unless another comes first"
    with scenarios {
  day = """
    plain beans, lentils
    recipe bean soup makes 4
      beans
    recipe 3 bean soup makes 4
      beans + lentils
    diner Ada excludes nothing
    pantry
      2 beans
      2 lentils
    orders
      Ada: 3 bean soup
      Ada: 1 3 bean soup
    """
  stdout = """
    Covered 2 of 2 meals.

    BATCHES, in cooking order
      Batch 1: bean soup, makes 4
        1  beans
      Batch 2: 3 bean soup, makes 4
        1  beans
        1  lentils

    MEALS, each only from the batch that's named
      Ada  3 bean soup (batch 1)
      Ada  1 3 bean soup (batch 2)

    PICKING LIST
      2  beans    leaves 0
      1  lentils  leaves 1

    LEFTOVERS
      1  bean soup (batch 1)
      3  3 bean soup (batch 2)

    """
  expect_run(day, CommandResult { stdout })
}

test "units convert, names ignore case and spaces, and `or` may start a line" with scenarios {
  day = """
    # Names ignore case and extra spaces.
    plain olive oil, vinegar, lemon juice
    recipe Dressing makes 0.1 l
      5 tbsp Olive   Oil
      5 tsp vinegar
        or 4 tsp lemon juice + 1 tsp olive oil
    diner Ada excludes nothing
    pantry
      1 l olive oil
      0.5 l OLIVE OIL
      24.5 ml vinegar
      20 ml lemon juice
    orders
      ADA: 1.5 tbsp dressing
    """
  stdout = """
    Covered 1 of 1 meal.

    BATCHES, in cooking order
      Batch 1: Dressing, makes 100 ml
        75 ml  olive oil
        20 ml  lemon juice
         5 ml  olive oil
        * lemon juice + olive oil instead of vinegar

    MEALS, each only from the batch that's named
      Ada  22.5 ml Dressing (batch 1)

    PICKING LIST
      20 ml  lemon juice  leaves 0 ml
      80 ml  olive oil    leaves 1.42 l

    LEFTOVERS
      77.5 ml  Dressing (batch 1)

    """
  with_tool(() => {
    write_file("day", day)
    expect run_command("--effort 2 day") == CommandResult { stdout }
  })
}
