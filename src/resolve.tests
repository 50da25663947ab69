import ./helpers { book_complaint, book_of, food_id }

test "statements may come in any order, and foods follow what goes into them" {
  day = book_of("""
    orders
      ADA: Toast
    diner Ada excludes milk
    recipe toast makes 2
      10 g butter
    ingredient butter contains milk
    plain milk
    """)
  expect day.foods.map(food => food.name) == ["milk", "butter", "toast"]
  expect day.foods[1].kind == :ingredient([0])
  expect day.diners == [Diner { name: "Ada", excludes: [0] }]
  expect day.needs[day.orders[0].meal].alternatives == [[Part { food: 2, amount: 1000 }]]
}

test "donations add up, and being in the pantry doesn't record a food's contents" {
  day = book_of("pantry\n  1 kg flour\n  2 egg\n  250 g Flour")
  expect day.foods[food_id(day, "flour")]
    == Food { name: "flour", kind: :unrecorded, measure: :weight, stock: 1_250_000 }
}

test "an exclusion has to name a recorded food" {
  expect book_complaint("diner Ada excludes penuts\n" + each("plain peanuts", "pantry\n  1 penuts"))
    .starts_with(`day:1: "penuts" is excluded but isn't recorded`)
}

test "a diner's exclusions are given exactly once" {
  expect book_complaint("orders\n  Ada: soup") == `day:2: "Ada" has an order but no diner line`
  expect book_complaint("plain egg\ndiner Ada excludes egg\ndiner ada excludes nothing")
    == `day:3: "ada" already has a diner line`
}

test "a food is defined once, and isn't inside itself" {
  expect book_complaint("ingredient jam contains nuts\nplain Jam")
    == `day:2: "Jam" is already defined at day:1`
  expect book_complaint("recipe a makes 1\n  1 b\nrecipe b makes 1\n  1 c or 1 a")
    == `day:3: "b" is inside itself: b > a > b`
  expect book_complaint("ingredient a contains a") == `day:1: "a" is inside itself: a > a`
}

test "a recipe can't stand for something ready-made" {
  source =
    "recipe stock makes 1 l\n" + each("pantry\n  1 l stock", "\ningredient tin contains stock")
  expect book_complaint(source).starts_with(`day:3: "stock" is a recipe`)
}

test "quantities of a food have to be of one kind, and fit when they're added" {
  expect book_complaint("pantry\n  1 kg leek\n  2 leek")
    == `day:3: "leek" is measured by count here, but by weight at day:2`
  expect book_complaint("pantry" + "\n  9000000000000000 pea".repeat(2))
    == `day:3: "pea" adds up to more than can be counted`
}

test "a date needs just one `today`, which may come anywhere" {
  leek = "pantry\n  1 leek, use by 2027-01-20\n"
  expect book_complaint(leek).starts_with(`day:2: "leek" has a date, which needs a line such as`)
  expect book_complaint(leek + "today 2027-01-12") == "accepted"
  expect book_complaint("today 2027-01-12\ntoday " + each("2027-01-12", "2027-01-13"))
    == "day:2: today is already given at day:1"
}

test "an ingredient's lines add up only if their dates match" {
  day = book_of("""
    today 2027-01-12
    pantry
      1 leek, use by 2027-01-20
      2 leek
      4 leek, use by 2027-01-01
      8 Leek, use by 2027-01-20
    """)
  expect day.foods[0].stock == 2000
  expect day.dated.map(item => "{item.amount} {item.use_by}")
    == ["4000 2027-01-01", "9000 2027-01-20"]
}

test "dated stock is no way round the rules for the pantry" {
  dated = "today 2027-01-12\npantry\n  9000000000000000 pea, use by 2027-01-20\n"
  expect book_complaint(dated + "recipe pea makes 1").starts_with(`day:3: "pea" is a recipe`)
  expect book_complaint(dated + "  1 g pea").starts_with(`day:4: "pea" is measured by weight`)
  expect book_complaint(dated + "  9000000000000000 pea" + each("", ", use by 2027-01-21"))
    == `day:4: "pea" adds up to more than can be counted`
}

test "a leftover has a recipe, was cooked before today, and is listed once" {
  soup = "pantry\n  1 soup, batch 1 of 2027-01-11, use by 2027-01-11, made with soup, stew\n"
  recipes = "recipe soup makes 1\nrecipe stew makes 1\n  1 soup\n"
  today = "today 2027-01-12\n"
  expect book_complaint(soup + recipes + today) == "accepted"
  expect book_complaint(soup + recipes).starts_with(`day:2: "soup" has a date`)
  expect book_complaint(soup + today + each("", "plain soup"))
    == `day:2: "soup" is a leftover, but has no recipe`
  expect book_complaint(soup + recipes + each("today 2027-01-11", "today 2027-01-10"))
    == `day:2: "soup" wasn't cooked before today`

  name = each("soup", "stew")
  expect book_complaint(soup + soup.replace("1 soup", "2 {name}") + recipes + today)
    == "day:4: \"{name}\" is batch 1 of 2027-01-11, which is already listed at day:2"
}

test "`extras` may come anywhere, keeps its order, and changes nothing else in the book" {
  rest = "today 2027-01-12\nplain pear, leek\nrecipe soup makes 2\n  1 g leek\nrecipe pie makes 1\n"
  line = "extras Soup, pie, PEAR, soup\n"
  day = book_of(each(line + rest, rest + line))
  expect day.extras.map(food => day.foods[food].name) == ["soup", "pie", "pear"]
  expect Book { ..day, extras: [] } == book_of(rest)
}

test "there's one `extras` line at most, and it needs `today`" {
  expect book_complaint("plain banana\nextras banana")
    == `day:2: extras need a line such as "today 2027-01-12"`
  expect book_complaint(
    "today 2027-01-12\nplain fig, pear\nextras fig\nextras " + each("fig", "pear")
  ) == "day:4: extras are already given at day:3"
}

test "an extra has to be defined, and not just mentioned" {
  mention = each("", "pantry\n  1 fig", "ingredient bar contains fig")
  expect book_complaint("today 2027-01-12\nextras pear, fig\nplain pear\n{mention}")
    .starts_with(`day:2: "fig" is an extra but isn't recorded`)
}

test "an extra has to be counted, whichever line measures it" {
  (unit, measure) = each(("g", "weight"), ("l", "volume"))
  lines = each(
    "plain carrot\n\nrecipe stock makes 2 {unit}\n  300 g carrot",
    "plain stock\npantry\n  2 {unit} stock",
    "plain stock\norders\n  Ada: 2 {unit} stock\ndiner Ada excludes nothing",
  )
  expect book_complaint("today 2027-01-12\nextras stock\n{lines}")
    == "day:2: \"stock\" can't be an extra, since it's measured by {measure} at day:5"
}
