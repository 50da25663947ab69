// What becomes of an order that the search gives up on.
import server/scenarios { CommandResult, run_command, write_file }
import ./helpers { book_of }
import ./main { expect_run, with_tool }
import ./plan { Miss, ample_effort, hasty_plan_of }
import ./plan_checks { expect_nothing_withheld }
import ./shorthand { day_of, regulars }
import ./worlds { World }

test "a search that gives up says so, and more effort takes it further" {
  drops = "recipe drop makes 1\n  1 oil\npantry\n  30000 oil\norders\n  Ada: 30000 drop"
  day = book_of(regulars + drops)
  expect plan.make(day).uncovered == [Miss { order: 0, is_certain: false }]
  expect plan.make(day, effort: 2).uncovered.is_empty()
}

test "an order that's like an uncertain miss is no more certain" {
  drops =
    "recipe drop makes 1\n  1 oil\npantry\n  60000 oil\norders" + "\n  Ada: 30000 drop".repeat(2)
  expect plan.make(book_of(regulars + drops)).uncovered.map(miss => miss.is_certain)
    == [false, false]
}

test "a small day that misses a meal for lack of effort says so" {
  day = book_of(World.varied(18758).source())
  expect plan.make(day).uncovered.map(miss => (Int(miss.order), miss.is_certain)) == [(2, false)]
  expect not plan.make(day, ample_effort).uncovered.any(miss => miss.order == 2)
}

// The search gives up on Ada's soup, and her sandwiches take longer than a restart allows.
fn after_hard_order(choices: Str, later: Str) -> List<Text> {
  recipes = """
    plain apple, pear
    recipe sandwich makes 1
      egg
      egg
    recipe soup makes 2
      milk or oil
    recipe pie makes 2
      leek
    """
  pantry = "400 egg, 14 milk, 15 oil, leek, apple, pear, rice, butter"
  orders = "Ada: 200 sandwich, Ada: 60 soup or {choices}, {later}"
  copy day_of(recipes, pantry, orders)[1..]
}

test "an order whose first choice was given up on keeps its priority" {
  expect after_hard_order("apple", "Bo: apple") == ["apple", ""]
  expect after_hard_order("apple or nothing", "Bo: apple or pear") == ["apple", "pear"]
}

test "an order whose first choice was given up on still makes room for later ones" {
  expect after_hard_order("apple or pear", "Bo: apple") == ["pear", "apple"]
  expect after_hard_order("apple or 59 soup or nothing", "Bo: apple") == ["", "apple"]
  expect after_hard_order("apple", "Cy: rice or butter, Bo: rice") == ["apple", "butter", "rice"]
}

test "an order whose first choice was given up on may have its second one cooked" {
  expect after_hard_order("pie or nothing", "Bo: apple") == ["pie(leek)", "apple"]
}

test "an order that was given up on gets what's left of a later order's batch" {
  expect after_hard_order("pie", "Bo: pie") == ["pie(leek)", "pie(leek)"]
}

// There's too little for the club's soup, and too many ways to try.
fn hall_day(apples: Int, club: Str, others: Size) -> Text {
  """
    plain egg, bread, milk, oil, apple
    recipe sandwich makes 1
      egg
      2 bread
    recipe soup makes 2
      milk or oil
    diner Hall excludes nothing
    diner Club excludes nothing
    diner Ed excludes nothing
    pantry
      200 egg
      400 bread
      14 milk
      15 oil
      {apples} apple
    orders
      Hall: 200 sandwich
      Club: {club}

    """
    + "  Ed: apple\n".repeat(others)
}

// Its batches and meals, down to the hall's.
fn sandwiches() -> Text {
  batches =
    List.filled_by(200, at => "  Batch {at + 1}: sandwich, makes 1\n    1  egg\n    2  bread\n")
  servings = List.filled_by(200, at => "1 sandwich (batch {at + 1})")
  "\nBATCHES, in cooking order\n{batches.join("")}"
    + "\nMEALS, each only from the batch that's named\n  Hall  {servings.join(" + ")}\n"
}

test "an order gets the substitute that's on the shelf, though its first choice was given up on"
    with scenarios {
  stdout = "Covered 11 of 11 meals.\n{sandwiches()}"
    + "  Club  60 apple\n        * apple instead of soup\n"
    + "  Ed    1 apple\n".repeat(9)
    + "\nPICKING LIST\n   69  apple  leaves 31\n  400  bread  leaves 0\n  200  egg    leaves 0\n"
  club = "60 soup or 60 apple" + each(" or nothing", "")
  expect_run(hall_day(apples: 100, club, others: 9), CommandResult { stdout })
}

test "an optional order is given nothing, though its first choice was given up on" with scenarios {
  stdout = "Covered 11 of 11 meals.\n"
    + "\nGIVEN NOTHING, as the order allows\n  Club: soup or apple or nothing\n{sandwiches()}"
    + "  Club  nothing\n        * nothing instead of soup\n"
    + "  Ed    1 apple\n".repeat(9)
    + "\nPICKING LIST\n    9  apple  leaves 0\n  400  bread  leaves 0\n  200  egg    leaves 0\n"
  day = hall_day(apples: 9, club: "60 soup or 60 apple or nothing", others: 9)
  expect_run(day, CommandResult { stdout })
}

test "with up to ten orders, giving up on a first choice is admitted" with scenarios {
  with_tool(() => {
    write_file("day", hall_day(apples: 100, club: "60 soup or 60 apple", others: 8))
    result = run_command("day")
    expect result.exit_code == 0 and result.stdout.contains("  Club  60 apple\n")
    expect result.stdout.starts_with(
      "Covered 10 of 10 meals.\nA more preferred plan may have been missed.\n"
    )
  })
}

test "however soon the search gives up, the cook has nothing ready for a missed order" {
  set_time_limit(120s)
  times: Size = each(1, 3)
  for seed in u64(0)..300 {
    world = World.plentiful(seed).repeated(times)
    expect_nothing_withheld(world, hasty_plan_of(world, seed))
  }
}
