// Tests of `--carry`, which writes tomorrow's pantry.
import server/scenarios { CommandResult, read_file, run_command, write_file }
import ./main { with_tool }

test "what's left after the extras is carried, and is thrown away the next day" with scenarios {
  kitchen = """
    extras bar, soup
    plain milk, leek, apple
    ingredient butter contains milk
    ingredient bar contains flavouring
    recipe soup makes 4
      1 leek
    diner Ada excludes nothing
    diner Bo excludes milk
    diner Cy excludes milk
    """
  tuesday = """
    today 2027-01-12
    pantry
      4 apple
      1 bar, use by 2027-01-12
      2 soup, batch 1 of 2027-01-11, use by 2027-01-12, made with butter, leek
      1 soup, batch 2 of 2027-01-11, use by 2027-01-12, made with leek
    orders
      Bo: apple
      Cy: apple
      Ada: apple
    """
  with_extras = """
    Covered 3 of 3 meals.

    MEALS, each only from the batch that's named
      Bo   1 apple
      Cy   1 apple
      Ada  1 apple

    EXTRAS, to eat today
      Bo   1 soup (batch 2 of 2027-01-11)
      Ada  1 soup (batch 1 of 2027-01-11)

    PICKING LIST
      3  apple                         leaves 1
      1  soup (batch 1 of 2027-01-11)  leaves 1
      1  soup (batch 2 of 2027-01-11)  leaves 0

    NO RECORDED CONTENTS, so used in no meal
      flavouring

    """
  next_day = """
    Covered 1 of 1 meal.

    OUT OF DATE, throw away
      1  bar (use by 2027-01-12)
      1  soup (batch 1 of 2027-01-11)

    MEALS, each only from the batch that's named
      Ada  1 apple
           * apple instead of soup

    PICKING LIST
      1  apple  leaves 0

    NO RECORDED CONTENTS, so used in no meal
      flavouring

    """
  with_tool(() => {
    write_file("kitchen", kitchen)
    write_file("tue", tuesday)
    write_file("wed", "today 2027-01-13\norders\n  Ada: soup or apple\n")
    expect run_command("--carry after-tue kitchen tue") == CommandResult { stdout: with_extras }
    expect run_command("kitchen after-tue wed") == CommandResult { stdout: next_day }
  })
}

test "an empty file is refused by its name, and stays empty" with scenarios {
  day = """
    today 2027-01-12
    plain apple
    diner Ada excludes nothing
    pantry
      2 apple
    orders
      Ada: apple
    """
  with_tool(() => {
    write_file("day", day)
    write_file("after.txt", "")
    stderr = "anotherway: --carry after.txt would replace a file that isn't a pantry\n"
    expect run_command("--carry after.txt day") == CommandResult { exit_code: 2, stderr }
    expect read_file("after.txt") == ""
  })
}
