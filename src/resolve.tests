import ./helpers { book_of, food_id }

fn complaint(source: Str) -> Text {
  _ = book_of(source) catch mistake { return "{mistake.place}: {mistake.message}" }
  "accepted"
}

test "statements may come in any order, and foods follow what goes into them" {
  day = book_of("""
    orders
      ADA: Toast
    diner Ada excludes milk
    recipe toast makes 2
      10 g butter
    ingredient butter contains milk
    plain milk
    """)
  expect day.foods.map(food => food.name) == ["milk", "butter", "toast"]
  expect day.foods[1].kind == :ingredient([0])
  expect day.diners == [Diner { name: "Ada", excludes: [0] }]
  expect day.needs[day.orders[0].meal].alternatives == [[Part { food: 2, amount: 1000 }]]
}

test "donations add up, and being in the pantry doesn't record a food's contents" {
  day = book_of("pantry\n  1 kg flour\n  2 egg\n  250 g Flour")
  expect day.foods[food_id(day, "flour")]
    == Food { name: "flour", kind: :unrecorded, measure: :weight, stock: 1_250_000 }
}

test "an exclusion has to name a recorded food" {
  expect complaint("diner Ada excludes penuts\n" + each("plain peanuts", "pantry\n  1 penuts"))
    .starts_with(`day:1: "penuts" is excluded but isn't recorded`)
}

test "a diner's exclusions are given exactly once" {
  expect complaint("orders\n  Ada: soup") == `day:2: "Ada" has an order but no diner line`
  expect complaint("plain egg\ndiner Ada excludes egg\ndiner ada excludes nothing")
    == `day:3: "ada" already has a diner line`
}

test "a food is defined once, and isn't inside itself" {
  expect complaint("ingredient jam contains nuts\nplain Jam")
    == `day:2: "Jam" is already defined at day:1`
  expect complaint("recipe a makes 1\n  1 b\nrecipe b makes 1\n  1 c or 1 a")
    == `day:3: "b" is inside itself: b > a > b`
  expect complaint("ingredient a contains a") == `day:1: "a" is inside itself: a > a`
}

test "a recipe can't stand for something ready-made" {
  source =
    "recipe stock makes 1 l\n" + each("pantry\n  1 l stock", "\ningredient tin contains stock")
  expect complaint(source).starts_with(`day:3: "stock" is a recipe`)
}

test "quantities of a food have to be of one kind, and fit when they're added" {
  expect complaint("pantry\n  1 kg leek\n  2 leek")
    == `day:3: "leek" is measured by count here, but by weight at day:2`
  expect complaint("pantry" + "\n  9000000000000000 pea".repeat(2))
    == `day:3: "pea" adds up to more than can be counted`
}
