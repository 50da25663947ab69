import ./helpers { book_of }

fn allowed_names(excludes: Str) -> Text {
  day = book_of("""
    plain fish, salt
    ingredient anchovy contains fish, salt
    ingredient sauce contains anchovy
    ingredient gravy contains salt, sauce
    ingredient cube contains salt, flavouring
    recipe stew makes 1
      1 gravy or 1 salt
    diner Ada excludes {excludes}
    """)
  allowed = allowed_foods(day.foods, day.diners[0].excludes)
  var names = List<Text>()
  for id, food in day.foods {
    if allowed[id] { names.push(food.name) }
  }

  names.sorted().join(" ")
}

test "an exclusion rules out everything that has it inside" {
  expect allowed_names("fish") == "salt stew"
  expect allowed_names("sauce, stew") == "anchovy fish salt"
}

test "nobody is allowed what's unrecorded, or has something unrecorded inside" {
  expect allowed_names("nothing") == "anchovy fish gravy salt sauce stew"
}
