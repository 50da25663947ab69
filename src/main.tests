// These tests run the real main on a simulated machine.
import tasks
import server/scenarios { CommandResult, run_command, start_command, write_file }

const kitchen: [u8] = embed "../examples/kitchen.txt"
const friday: [u8] = embed "../examples/friday.txt"
const friday_plan: [u8] = embed "../examples/friday.plan"

fn with_tool(scene: fn()) {
  scenarios.run(main, autostart: false, files: [("kitchen", kitchen), ("friday", friday)], scene)
}

test "the example's plan is printed, and its uncovered meal makes the exit code 1" with scenarios {
  with_tool(() => {
    expect run_command("kitchen friday")
      == CommandResult { exit_code: 1, stdout: friday_plan.utf8_lossy() }
  })
}

test "a day with every meal covered exits with 0, and empty sections are left out" with scenarios {
  with_tool(() => {
    write_file("day", "plain pear\npantry\n 3 pear\ndiner Al excludes nothing\norders\n Al: pear")
    stdout = """
      Covered 1 of 1 meal.

      MEALS, each only from the batch that's named
        Al  1 pear

      PICKING LIST
        1  pear  leaves 2

      """
    expect run_command("day") == CommandResult { stdout }

    write_file("empty", "")
    expect run_command("empty") == CommandResult { stdout: "Covered 0 of 0 meals.\n" }
  })
}

test "bad input exits with 2, and no plan is printed" with scenarios {
  with_tool(() => {
    write_file("new", "\ndiner Gus excludes mlik")
    stderr = `anotherway: new:2: "mlik" is excluded but isn't recorded: `
      + "check its spelling, or list it as plain\n"
    expect run_command("kitchen friday new") == CommandResult { exit_code: 2, stderr }
    expect run_command("kitchen x")
      == CommandResult { exit_code: 2, stderr: "anotherway: \"x\": no such file or folder\n" }
    expect run_command("").exit_code == 2
  })
}

test "a plan that can't be printed exits with 3" with scenarios {
  with_tool(() => {
    process = start_command("kitchen friday")
    process.close_output()
    expect process.wait_for_exit(1m) == 3
  })
}

test "damaged input is refused or planned, with no panic or hang" (position: u16, new_byte: u8?) {
  var input = concat([kitchen, friday])
  index = Int(position) % input.size
  if new_byte is some(byte) { input[index] = byte } else { input.truncate(index) }
  day = resolve.to_book(syntax.parse("day", input.utf8_lossy())) catch _ { return }
  _ = tasks.isolated(
    limits: tasks.Limits { cpu: :total(10s), memory: 1 << 28 },
    () => report.write(plan.make(day)).size,
  )
}

test "a pantry that's named twice isn't counted twice" with scenarios {
  with_tool(() => {
    stderr = "anotherway: friday is the same file as friday: give each file once\n"
    expect run_command("kitchen friday friday") == CommandResult { exit_code: 2, stderr }
  })
}

fn expect_run(day: Str, expected: CommandResult) {
  with_tool(() => {
    write_file("day", day)
    expect run_command("day") == expected
  })
}

test "an empty plate is listed, and still counts as covered" with scenarios {
  day = """
    plain leek
    recipe soup makes 1
      1 leek
    diner Ada excludes nothing
    diner Bo excludes nothing
    pantry
      1 leek
    orders
      Ada: soup or nothing
      Bo: soup
    """
  stdout = """
    Covered 2 of 2 meals.

    GIVEN NOTHING, as the order allows
      Ada: soup or nothing

    BATCHES, in cooking order
      Batch 1: soup, makes 1
        1  leek

    MEALS, each only from the batch that's named
      Ada  nothing
           * nothing instead of soup
      Bo   1 soup (batch 1)

    PICKING LIST
      1  leek  leaves 0

    """
  expect_run(day, CommandResult { stdout })
}
