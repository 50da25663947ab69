// Days of dozens of orders or more, where backing up isn't enough and the planner has to restart.
import server/scenarios { CommandResult }
import ./helpers { plan_of }
import ./main { expect_run }
import ./model
import ./plan { Plan }
import ./plan_checks { expect_nothing_withheld }
import ./report
import ./shorthand { broth, day_of, pie, soup }
import ./worlds { World }

test "a large day is moved to the dish that goes further" {
  orders = ["Ada: pie or broth"; 80].join(", ")
  expect day_of(pie + broth, "10 leek, 5 butter, 5 oil", orders) == List.filled(80, "broth(leek)")
}

test "diners who are scattered through a large day get the one batch that suits them" {
  big_soup = soup.replace("makes 2", "makes 6")
  orders = List.filled(6, "Ada: soup, ".repeat(9) + "Bo: soup").join(", ")
  for at, meal in day_of(big_soup, "10 leek, 9 butter, oil", orders) {
    expect meal == if at % 10 == 9 { "soup(leek oil)" } else { "soup(leek butter)" }
  }
}

test "when a large day runs out, it's the last orders that go without" {
  served = day_of(soup, "20 leek, 10 butter, 10 oil", ["Ada: soup"; 50].join(", "))
  for at, meal in served { expect meal.is_empty() == (at >= 40) }
}

test "no more diners are moved from their first choice than have to be" {
  orders = ["Ada: pie or broth"; 80].join(", ")
  expect day_of(pie + broth, "12 leek, 5 butter, 5 oil", orders)
    == List<Text>.filled(16, "pie(leek butter)") + List<Text>.filled(64, "broth(leek)")
}

test "a diner who was moved to a third choice gets their first one back, and not their second" {
  recipes = pie + "recipe flan makes 4\n  1 leek\n" + broth
  orders = ["Ada: pie or flan or broth"; 80].join(", ")
  expect day_of(recipes, "12 leek, 5 butter, 5 oil", orders)
    == List<Text>.filled(16, "pie(leek butter)") + List<Text>.filled(64, "broth(leek)")
}

const egg_dishes = """
  plain tofu
  diner Di excludes tofu
  recipe scramble makes 1
    2 egg or 100 g tofu
  recipe quiche makes 6
    4 egg
  """

test "a donation of tofu loses no meals for sixty diners who exclude it" {
  orders = ["Di: scramble or quiche"; 60].join(", ")
  expect day_of(egg_dishes, each("40 egg", "40 egg, 1 kg tofu"), orders)
    == List.filled(60, "quiche(egg)")
}

test "a donation of tofu covers ten more diners who can eat it" {
  orders = ["Di: scramble or quiche"; 60].join(", ") + ", Ada: scramble or quiche".repeat(10)
  expect day_of(egg_dishes, "40 egg, 1 kg tofu", orders)
    == List<Text>.filled(60, "quiche(egg)") + List<Text>.filled(10, "scramble(tofu)")
}

test "sixty diners who exclude tofu all get quiche, and the tofu stays on the shelf"
    with scenarios {
  var day = "plain egg, tofu\npantry\n  40 egg\n  1 kg tofu\n"
    + "recipe scramble makes 1\n  2 egg or 100 g tofu\nrecipe quiche makes 6\n  4 egg\n"
  var stdout = "Covered 60 of 60 meals.\n\nBATCHES, in cooking order\n"
  for batch in 1..=10 { stdout += "  Batch {batch}: quiche, makes 6\n    4  egg\n" }

  stdout += "\nMEALS, each only from the batch that's named\n"
  for number in 1..=60 {
    name = "D{number.zero_pad(2)}"
    day += "diner {name} excludes tofu\norders\n  {name}: scramble or quiche\n"
    stdout += "  {name}  1 quiche (batch {number.ceil_div(6)})\n"
    stdout += "       * quiche instead of scramble\n"
  }

  stdout += "\nPICKING LIST\n  40  egg  leaves 0\n"
  expect_run(day, CommandResult { stdout })
}

test "donating a food that every diner excludes changes nothing in a large day's plan" (seed: u64) {
  set_time_limit(120s)
  (small, shunned) = World.shunning(seed)
  var world = model.enlarged(small)
  before = report.write(plan_of(world))
  world.stock[shunned] = 1000
  expect report.write(plan_of(world)) == before
}

// Plans a large day. It has no certain miss, and its plan can be followed and withholds nothing.
fn checked_large_plan(seed: u64) -> Plan {
  world = model.enlarged(World.varied(seed))
  made = plan_of(world)
  expect not made.uncovered.any(miss => miss.is_certain)
  expect_nothing_withheld(world, made)
  made
}

test "a large day that can be covered has no certain miss" (seed: u64) {
  set_time_limit(120s)
  _ = checked_large_plan(seed)
}

test "a large day with dates and leftovers has no certain miss, and withholds nothing" (seed: u64) {
  set_time_limit(120s)
  world = model.enlarged(World.dated(seed))
  made = plan_of(world)
  expect not made.uncovered.any(miss => miss.is_certain)
  expect_nothing_withheld(world, made)
}

test "meals are printed as they were ordered, even if a diner was moved ahead" {
  expect not checked_large_plan(each(5, 20)).draft.served.is_sorted()
}

test "large days that need a restart at the usual effort are then covered in full" {
  set_time_limit(120s)
  world = model.enlarged(World.varied(each(2, 5, 7, 10, 17, 20, 27, 29)))
  expect plan.needs_restart(world)
  expect plan_of(world).uncovered.is_empty()
}

test "large days with a recipe whose lines are all optional are covered in full" {
  set_time_limit(120s)
  expect checked_large_plan(each(18, 22, 300, 345)).uncovered.size == 0
}

test "the 1,000 large test days lose no more than 120 meals in all" {
  set_time_limit(600s)
  var lost = 0
  for seed in u64(0)..1000 {
    lost += plan_of(model.enlarged(World.varied(seed))).uncovered.size
  }

  expect lost <= 120
}
