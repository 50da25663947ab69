// Tests of `--carry`, which writes tomorrow's pantry.
import file_details
import server/scenarios {
  CommandResult, check_all_or_nothing, main_host, read_file, read_file_bytes, run_command,
  start_command, write_file,
}
import ./cook
import ./helpers { book_of, missed_orders }
import ./main { with_tool }
import ./plan
import ./report
import ./worlds { Week, World, ingredient_count }

const soup_kitchen = """
  plain milk, leek, oil, carrot, apple, fish
  ingredient butter contains milk
  recipe stock makes 3 l, keeps 3 days
    300 g carrot
  recipe soup makes 3 portions, keeps 2 days
    1 l stock
    400 g leek
    50 g butter or 3 tbsp oil
  diner Ada excludes nothing
  diner Bo excludes milk
  diner Cy excludes carrot
  diner Di excludes stock

  """

const monday = """
  today 2027-01-11
  pantry
    300 g carrot
    1 kg leek, use by 2027-01-20
    300 g leek, use by 2027-01-12
    500 g leek, use by 2027-01-10
    1 fish, use by 2027-01-10
    50 g butter
    90 ml oil
  orders
    Ada: soup
    Bo: soup
    Cy: fish

  """

const monday_plan = """
  Covered 2 of 3 meals.

  NOT COVERED
    Cy: fish
      not enough: fish

  OUT OF DATE, throw away
        1  fish (use by 2027-01-10)
    500 g  leek (use by 2027-01-10)

  BATCHES, in cooking order
    Batch 1: stock, makes 3 l
      300 g  carrot
    Batch 2: soup, makes 3
        1 l  stock (batch 1)
      300 g  leek (use by 2027-01-12)
      100 g  leek (use by 2027-01-20)
       50 g  butter
    Batch 3: soup, makes 3
        1 l  stock (batch 1)
      400 g  leek (use by 2027-01-20)
      45 ml  oil
      * oil instead of butter

  MEALS, each only from the batch that's named
    Ada  1 soup (batch 2)
    Bo   1 soup (batch 3)

  PICKING LIST
     50 g  butter                    leaves 0 g
    300 g  carrot                    leaves 0 g
    300 g  leek (use by 2027-01-12)  leaves 0 g
    500 g  leek (use by 2027-01-20)  leaves 500 g
    45 ml  oil                       leaves 45 ml

  LEFTOVERS
    1 l  stock (batch 1), use by 2027-01-14
      2  soup (batch 2), use by 2027-01-12
      2  soup (batch 3), use by 2027-01-13

  """

const after_monday = """
  pantry
    500 g leek, use by 2027-01-20
    45 ml oil
    2 soup, batch 2 of 2027-01-11, use by 2027-01-12, made with butter, carrot, leek, stock
    2 soup, batch 3 of 2027-01-11, use by 2027-01-13, made with carrot, leek, oil, stock
    1 l stock, batch 1 of 2027-01-11, use by 2027-01-14, made with carrot

  """

const tuesday_plan = """
  Covered 2 of 2 meals.

  MEALS, each only from the batch that's named
    Bo   1 soup (batch 3 of 2027-01-11)
    Ada  1 soup (batch 2 of 2027-01-11)

  PICKING LIST
    1  soup (batch 2 of 2027-01-11)  leaves 1
    1  soup (batch 3 of 2027-01-11)  leaves 1

  """

const wednesday_plan = """
  Covered 1 of 1 meal.

  OUT OF DATE, throw away
    1  soup (batch 2 of 2027-01-11)

  BATCHES, in cooking order
    Batch 1: soup, makes 3
        1 l  stock (batch 1 of 2027-01-11)
      400 g  leek (use by 2027-01-20)
      45 ml  oil
      * oil instead of butter

  MEALS, each only from the batch that's named
    Ada  1 soup (batch 3 of 2027-01-11) + 1 soup (batch 1)

  PICKING LIST
    400 g  leek (use by 2027-01-20)       leaves 100 g
    45 ml  oil                            leaves 0 ml
        1  soup (batch 3 of 2027-01-11)   leaves 0
      1 l  stock (batch 1 of 2027-01-11)  leaves 0 ml

  LEFTOVERS
    2  soup (batch 1), use by 2027-01-14

  """

const thursday_plan = """
  Covered 3 of 3 meals.

  MEALS, each only from the batch that's named
    Cy  1 apple
        * apple instead of soup
    Di  1 apple
        * apple instead of soup
    Bo  1 soup (batch 1 of 2027-01-13)

  PICKING LIST
    2  apple                         leaves 0
    1  soup (batch 1 of 2027-01-13)  leaves 1

  """

fn with_week(scene: fn()) {
  with_tool(() => {
    write_file("kitchen", soup_kitchen)
    write_file("mon", monday)
    write_file("tue", "today 2027-01-12\norders\n  Bo: soup\n  Ada: soup\n")
    write_file("wed", "today 2027-01-13\norders\n  Ada: 2 soup\n")
    write_file(
      "thu",
      """
        today 2027-01-14
        pantry
          2 apple
        orders
          Cy: soup or apple
          Di: soup or apple
          Bo: soup or apple
        """,
    )
    scene()
  })
}

test "the pantry is carried from Monday to Thursday" with scenarios {
  with_week(() => {
    expect run_command("--carry after-mon kitchen mon")
      == CommandResult { exit_code: 1, stdout: monday_plan }
    expect read_file("after-mon") == after_monday
    expect run_command("--carry after-tue kitchen after-mon tue")
      == CommandResult { stdout: tuesday_plan }
    expect run_command("--carry after-wed kitchen after-tue wed")
      == CommandResult { stdout: wednesday_plan }

    stderr = "anotherway: --carry ./after-wed would replace the input file after-wed\n"
    expect run_command("--carry ./after-wed kitchen after-wed thu")
      == CommandResult { exit_code: 2, stderr }
    expect run_command("kitchen after-wed thu") == CommandResult { stdout: thursday_plan }
  })
}

test "what's left after the extras is carried, and is thrown away the next day" with scenarios {
  kitchen = """
    extras bar, soup
    plain milk, leek, apple
    ingredient butter contains milk
    ingredient bar contains flavouring
    recipe soup makes 4
      1 leek
    diner Ada excludes nothing
    diner Bo excludes milk
    diner Cy excludes milk
    """
  tuesday = """
    today 2027-01-12
    pantry
      4 apple
      1 bar, use by 2027-01-12
      2 soup, batch 1 of 2027-01-11, use by 2027-01-12, made with butter, leek
      1 soup, batch 2 of 2027-01-11, use by 2027-01-12, made with leek
    orders
      Bo: apple
      Cy: apple
      Ada: apple
    """
  with_extras = """
    Covered 3 of 3 meals.

    MEALS, each only from the batch that's named
      Bo   1 apple
      Cy   1 apple
      Ada  1 apple

    EXTRAS, to eat today
      Bo   1 soup (batch 2 of 2027-01-11)
      Ada  1 soup (batch 1 of 2027-01-11)

    PICKING LIST
      3  apple                         leaves 1
      1  soup (batch 1 of 2027-01-11)  leaves 1
      1  soup (batch 2 of 2027-01-11)  leaves 0

    NO RECORDED CONTENTS, so used in no meal
      flavouring

    """
  next_day = """
    Covered 1 of 1 meal.

    OUT OF DATE, throw away
      1  bar (use by 2027-01-12)
      1  soup (batch 1 of 2027-01-11)

    MEALS, each only from the batch that's named
      Ada  1 apple
           * apple instead of soup

    PICKING LIST
      1  apple  leaves 0

    NO RECORDED CONTENTS, so used in no meal
      flavouring

    """
  with_tool(() => {
    write_file("kitchen", kitchen)
    write_file("tue", tuesday)
    write_file("wed", "today 2027-01-13\norders\n  Ada: soup or apple\n")
    expect run_command("--carry after-tue kitchen tue") == CommandResult { stdout: with_extras }
    expect run_command("kitchen after-tue wed") == CommandResult { stdout: next_day }
  })
}

test "two days' pantries that list the same batch are refused" with scenarios {
  with_tool(() => {
    write_file(
      "day",
      """
        today 2027-01-13
        plain leek
        recipe soup makes 4, keeps 2 days
          1 leek
        diner Ada excludes nothing
        orders
          Ada: soup
        """,
    )
    soup = "soup, batch 1 of 2027-01-11, use by 2027-01-13, made with leek\n"
    write_file("after-mon", "pantry\n  3 {soup}")
    write_file("after-tue", "pantry\n  2 {soup}")
    stderr = `anotherway: after-tue:2: "soup" is batch 1 of 2027-01-11, `
      + "which is already listed at after-mon:2\n"
    expect run_command("day after-mon after-tue") == CommandResult { exit_code: 2, stderr }
  })
}

test "tomorrow's pantry isn't written after a mistake, or without `today`" with scenarios {
  with_week(() => {
    write_file("after", after_monday)
    result = run_command("--carry after " + each("kitchen", "kitchen mon tue", "kitchen mon x"))
    expect result.exit_code == 2 and result.stdout == ""
    expect read_file("after") == after_monday
  })
}

test "tomorrow's pantry isn't written if the plan can't be printed" with scenarios {
  with_week(() => {
    process = start_command("--carry after kitchen mon")
    process.close_output()
    expect process.wait_for_exit(1m) == 3
    expect read_file("after") is none
  })
}

test "a pantry that can't be written exits with 3, after the plan" with scenarios {
  with_week(() => {
    result = run_command("kitchen mon --carry " + each("nowhere/after", "mon/after"))
    expect result.exit_code == 3 and result.stdout == monday_plan
    expect result.stderr.starts_with("anotherway: tomorrow's pantry couldn't be written: ")
  })
}

test "tomorrow's pantry replaces the old one whole or not at all" with scenarios {
  with_week(() => {
    write_file("after-mon", after_monday)
    write_file("after", "pantry\n  1 apple\n")
    check_all_or_nothing("--carry after kitchen after-mon tue")
  })
}

const pie_recipe = "recipe pie makes 2\n  leek\n"

const pie_plan = """
  Covered 1 of 1 meal.

  BATCHES, in cooking order
    Batch 1: pie, makes 2
      1  leek

  MEALS, each only from the batch that's named
    Ada  1 pie (batch 1)

  PICKING LIST
    1  leek  leaves 1

  LEFTOVERS
    1  pie (batch 1), use by 2027-01-12

  """

const after_pie = """
  pantry
    1 apple
    1 leek
    1 pie, batch 1 of 2027-01-12, use by 2027-01-12, made with leek

  """

fn with_pie_day(scene: fn()) {
  with_tool(() => {
    write_file("recipes.txt", pie_recipe)
    write_file("kitchen.txt", "plain apple, leek\ndiner Ada excludes nothing\n")
    write_file(
      "mon.txt",
      "today 2027-01-12\npantry\n  2 leek\n  1 apple\norders\n  Ada: pie or apple\n",
    )
    scene()
  })
}

test "forgetting the new pantry's name doesn't lose the recipes" with scenarios {
  with_pie_day(() => {
    stderr = "anotherway: --carry recipes.txt would replace a file that isn't a pantry\n"
    expect run_command("--carry recipes.txt kitchen.txt mon.txt")
      == CommandResult { exit_code: 2, stderr }
    expect read_file("recipes.txt") == pie_recipe

    write_file("after.txt", "# From last week\n\npantry\n  3 apple\n")
    expect run_command("--carry after.txt recipes.txt kitchen.txt mon.txt")
      == CommandResult { stdout: pie_plan }
    expect read_file("after.txt") == after_pie
  })
}

table OldLine      | text: Str                 | is_heading: Bool | fits_pantry: Bool {
  heading          | "pantry"                  | true             | true
  spaced_heading   | "pantry \t"               | true             | true
  food             | "  3 apple"               | false            | true
  misspelled       | "\tthree apples, # or so" | false            | true
  indented_heading | "  pantry"                | false            | true
  blank            | ""                        | false            | true
  comment          | "# recipe pie makes 2"    | false            | true
  recipe           | "recipe pie makes 2"      | false            | false
  orders           | "orders"                  | false            | false
  today            | "today 2027-01-11"        | false            | false
  unindented_food  | "3 apple"                 | false            | false
  longer_heading   | "pantry list"             | false            | false
  capital_heading  | "Pantry"                  | false            | false
}

// The file named `after` is refused with no plan, and is left as it was.
fn expect_kept(contents: [u8]) {
  result = run_command("--carry after recipes.txt kitchen.txt mon.txt")
  expect result.exit_code == 2 and result.stdout == "" and result.stderr.contains("--carry after ")
  expect read_file_bytes("after") == copy contents
}

test "an old file is replaced if it's a pantry, and is otherwise kept" (
  above: OldLine?,
  middle: OldLine?,
  below: List<OldLine>,
) with scenarios {
  lines = [above, middle].filter_map(line => line) + below.first_items(2)
  text = each("", "\u{feff}") + lines.map(line => line.text).join(each("\n", "\r\n"))
  with_pie_day(() => {
    write_file("after", text)
    if lines.any(line => line.is_heading) and lines.all(line => line.fits_pantry) {
      expect run_command("--carry after recipes.txt kitchen.txt mon.txt")
        == CommandResult { stdout: pie_plan }
      expect read_file("after") == after_pie
    } else {
      expect_kept(text)
    }
  })
}

test "--carry keeps an old file that's empty, or isn't text" with scenarios {
  contents: List<u8> = each([], concat(["pantry\n  1 caf", [0xe9]]))
  with_pie_day(() => {
    write_file("after", contents)
    expect_kept(contents)
  })
}

test "--carry names the empty file that it refuses to replace" with scenarios {
  day = """
    today 2027-01-12
    plain apple
    diner Ada excludes nothing
    pantry
      2 apple
    orders
      Ada: apple
    """
  with_tool(() => {
    write_file("day", day)
    write_file("after.txt", "")
    stderr = "anotherway: --carry after.txt would replace a file that isn't a pantry\n"
    expect run_command("--carry after.txt day") == CommandResult { exit_code: 2, stderr }
    expect read_file("after.txt") == ""
  })
}

test "--carry keeps an old pantry that it can't read" with scenarios {
  with_pie_day(() => {
    write_file("after", after_monday)
    main_host().run_function(() => file_details.chmod("after", 0o200) catch e { panic("{e}") })
    expect_kept(after_monday)
  })
}

test "--carry keeps a file that it can't look up, and says so after the plan" with scenarios {
  with_pie_day(() => {
    main_host().edit_disk(disk => disk.denied.push("recipes.txt"))
    write_file("copy.txt", pie_recipe)
    result = run_command("--carry recipes.txt copy.txt kitchen.txt mon.txt")
    expect result.exit_code == 3 and result.stdout == pie_plan
    expect read_file("recipes.txt") == pie_recipe
  })
}

test "tomorrow's pantry goes by name, date and then as read, with today's batches last" {
  day = book_of("""
    today 2027-01-12
    plain Leek, apple
    recipe soup makes 2
      1 leek
    diner Ada excludes apple
    pantry
      2 leek
      1 leek, use by 9999-12-31
      1 leek, use by 2027-01-11
      1 tin, use by 2027-01-12
      1 soup, batch 1 of 2027-01-09, use by 2027-01-13, made with apple
      1 soup, batch 7 of 2027-01-10, use by 2027-01-12, made with leek, tin, APPLE, leek
      1 soup, batch 2 of 2027-01-10, use by 2027-01-12, made with apple
    orders
      Ada: soup
    """)
  expect report.pantry(plan.make(day)) == """
    pantry
      2 Leek
      1 soup, batch 7 of 2027-01-10, use by 2027-01-12, made with apple, Leek, tin
      1 soup, batch 2 of 2027-01-10, use by 2027-01-12, made with apple
      1 soup, batch 1 of 2027-01-12, use by 2027-01-12, made with Leek
      1 soup, batch 1 of 2027-01-09, use by 2027-01-13, made with apple
      1 tin, use by 2027-01-12

    """
  expect report.pantry(plan.make(book_of("today 2027-01-12"))) == "pantry\n"
}

type Thousandths = Int where it >= 1

test "any amount of a food with an awkward name reads back the same" (amount: Thousandths) {
  name = each("L eggs", "kg", "portions", "tbsp x", "7 up", "-", "batch 1 of 2", "made with love")
  written = "{amount / 1000}.{(amount % 1000).zero_pad(3)} {each("portions", "g", "ml")} {name}"
  records = "today 2027-01-12\n" + each("", "plain {name}\n")
  day = book_of("{records}pantry\n  {written}{each("", ", use by 2027-01-12")}")
  expect book_of(records + report.pantry(plan.make(day))) == day
}

// Each morning has the pantry that the program wrote. The cook keeps her own track of every jar,
// and of all that went into it. Returns how many batches were cooked with a leftover in them.
fn expect_week_followed(seed: u64, has_extras: Bool = false) -> Int {
  var week = Week(seed), carried = "pantry\n", reused = 0
  var evening = week.eve(has_extras)
  for today in 0..7 {
    morning = week.morning(today, evening)
    made = plan.make(book_of(carried + morning.source()))

    stock = List.filled_by(ingredient_count, food => evening.stock[food] + morning.stock[food])
    world = World { ..morning, stock, jars: evening.jars + morning.jars }
    done = cook.follow(world, report.write(made), missed: missed_orders(made))
    carried = report.pantry(made)
    expect carried == done.stocktake()
    evening = done.evening()
    reused += done.batches.count(batch => batch.origin.contains("["))
  }

  reused
}

test "over a week, no food is lost, invented, past its date or served to one who excludes it" (
  seed: u64,
) {
  set_time_limit(120s)
  _ = expect_week_followed(seed)
}

test "over a week with extras, no food is lost, invented, past its date or served unsuitably" (
  seed: u64,
) {
  set_time_limit(120s)
  _ = expect_week_followed(seed, has_extras: true)
}

test "random weeks often cook one day's leftovers into another's batches" {
  set_time_limit(120s)
  expect List.filled_by(50, seed => expect_week_followed(u64(seed))).sum() >= 25
}
