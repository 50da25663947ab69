import ./helpers { parse_complaint }

fn outline_part(part: Part) -> Text {
  "<{quantity.show(part.quantity.amount, part.quantity.measure)}>{part.food.key}"
}

fn outline_need(alternatives: Alternatives) -> Text {
  alternatives.map(parts => parts.map(outline_part).join("&")).join("|")
}

fn keys(names: [Name]) -> Text { names.map(name => name.key).join("/") }

fn outline(source: Str) -> Text {
  parse("day", source)
    .map(statement => match statement {
      :ingredient(name, contents) => "ingredient {name.key}({keys(contents)})"
      :recipe(name, makes, _, needs) => "recipe {outline_part(Part { food: name, quantity: makes })}({needs.map(outline_need).join(", ")})"
      :stock(part) => "stock {outline_part(part)}"
      :dated_stock(part, use_by) => "stock {outline_part(part)} to {use_by}"
      :leftover(old_batch) =>
        "leftover {outline_part(old_batch.part)}({keys(old_batch.made_with)}) "
          + "{old_batch.batch} {old_batch.cooked_on} to {old_batch.use_by}"
      :today(date, _) => "today {date}"
      :extras(names, _) => "extras {keys(names)}"
      :diner(name, excludes) => "diner {name.key}({keys(excludes)})"
      :order(diner, meal) => "order {diner.key}({outline_need(meal)})"
    })
    .join("; ")
}

test "ingredient and diner lines are read, whatever their case and spacing" {
  expect outline("plain Leek, sea  salt") == "ingredient leek(); ingredient sea salt()"
  expect outline("ingredient butter contains milk, salt") == "ingredient butter(milk/salt)"
  expect outline("diner Mrs Ng excludes milk,egg") == "diner mrs ng(milk/egg)"
  expect outline("diner Bo excludes nothing") == "diner bo()"
}

test "a recipe's lines have alternatives, which may go on to the next line" {
  source = """
    recipe leek and pea soup makes 6 portions
      1 l stock
      # This is saltier.
        or 2 cube + 1 L water

      5 g mint or nothing
    """
  expect outline(source) == "recipe <6>leek and pea soup(<1 l>stock|<2>cube&<1 l>water, <5 g>mint|)"
}

test "the pantry and the orders are read, and a bare name means one" {
  expect outline("pantry\n  0.5 kg leek\norders\n  Ada: soup + 2 roll\n  or stew")
    == "stock <500 g>leek; order ada(<1>soup&<2>roll|<1>stew)"
}

test "text from a word processor is read" {
  expect outline("\u{feff}pantry\r\n\u{a0}2\tsea\u{a0}salt\r\n") == "stock <2>sea salt"
}

test "part of a list of contents or exclusions is never silently dropped" {
  expect parse_complaint("ingredient icing contains red #40, peanuts")
    == "day:1: a # can only start a comment on a line of its own"
  expect parse_complaint("diner Ada excludes milk\n  peanuts")
    == "day:2: an indented line belongs under recipe, pantry or orders"
  expect parse_complaint("diner Ada excludes milk,") == "day:1: a name is missing"
  expect parse_complaint("diner Ada excludes nothing, milk")
    == `day:1: "nothing" can't be part of a name`
  expect parse_complaint(each("diner Ada", "diner Ada excludes"))
    == `day:1: expected a line such as "diner Ada excludes nothing"`
  expect parse_complaint("ingredient jam contains").starts_with("day:1: expected a line such as")
  expect parse_complaint("# old Mac\rplain leek")
    == "day:1: this line has a control character in it"
}

test "a mistake in a heading, an amount or an order names its line" {
  expect parse_complaint("pantry\n2 leek").starts_with("day:2: expected plain, ingredient")
  expect parse_complaint("pantry\n  500g leek").starts_with(`day:2: "500g" isn't a usable amount`)
  expect parse_complaint("pantry\n  2 kg") == "day:2: a name is missing"
  expect parse_complaint("recipe soup makes 6 bowls") == `day:1: "bowls" isn't a unit`
  expect parse_complaint("recipe soup makes 6\n  1 leek or")
    == `day:2: "or" can't be part of a name`
  expect parse_complaint("recipe soup makes 6\n  or 1 leek")
    == `day:2: there's no line above for this "or" to continue`
  expect parse_complaint("orders\n  Ada soup")
    == `day:2: expected an order such as "Ada: soup or stew"`
}

test "a heading that's mistyped or indented isn't read as food" {
  expect parse_complaint("plain gravy contains salt, stock cube")
    == `day:1: "contains" can't be part of a name`
  expect parse_complaint("pantry\n  1 leek\n  recipe soup makes 4\n    3 leek")
    == `day:3: "makes" can't be part of a name`
}

test "wherever a name may stand, a heading is refused, with or without its first word" {
  heading = each("ingredient a contains b", "recipe a makes 2", "diner a excludes b")
  (_, rest) = heading.cut(' ')
  place = each(
    "plain x, ?",
    "ingredient x contains y, ?",
    "diner x excludes y, ?",
    "recipe x makes 1\n  ?",
    "recipe x makes 1\n  y\n  or 2 g ?",
    "pantry\n  ?",
    "orders\n  ?: x",
    "orders\n  x: y + ?",
  )
  expect parse_complaint(place.replace("?", "a b")) == "accepted"
  expect parse_complaint(place.replace("?", each(heading, try rest))) != "accepted"
}

test "`today` and a pantry line's date are read" {
  expect outline("today 2028-02-29\npantry\n  500 g leek ,use  by 2028-03-01")
    == "today 2028-02-29; stock <500 g>leek to 2028-03-01"
}

test "a date has to be real, and written in full" {
  date = each("2027-02-29", "2027-13-01", "2027-04-31", "2027-1-5", "12/01/2027", "2027-01-12 noon")
  expect parse_complaint(each("\ntoday {date}", "pantry\n  1 leek, use by {date}"))
    == "day:2: \"{date}\" isn't a real date, written like 2027-01-20"
}

test "a pantry line's clauses are never silently dropped" {
  clauses = each("", "use by", "best before 2027-01-20", "use by 2027-01-20, use by 2027-01-19")
  expect parse_complaint("pantry\n  1 leek, {clauses}")
    .starts_with("day:2: expected a line such as")
  expect parse_complaint("pantry\n  1,000 g leek")
    .starts_with(`day:2: "1,000" isn't a usable amount`)
}

test "`keeps` takes a whole number of days, and is 0 if it's left out" {
  (clause, days) = each(("", 0), (", keeps 0 days", 0), (", keeps 1 day", 1), (",keeps 12 day", 12))
  [:recipe(_, _, keeps, _)] =
    parse("day", "recipe soup makes " + each("3", "3 l") + clause) else panic("it's one recipe")
  expect keeps == days
}

test "a `keeps` that isn't a whole number of days is a mistake" {
  number = each("1.5", "-1", "two", "9".repeat(20))
  expect parse_complaint("recipe soup makes 3, keeps {number} days")
    == "day:1: \"{number}\" isn't a usable whole number"
  clause = each("", "keeps 2", "keeps 2 weeks", "2 days", "keeps 2 days, keeps 1 day")
  expect parse_complaint("recipe soup makes 3, {clause}").starts_with("day:1: ")
}

test "a leftover has all three clauses, in order" {
  (batch, use_by, foods) = ("batch 3 of 2027-01-11", "use by 2027-01-13", "made with Leek, 7 up")
  expect outline("pantry\n  2 soup, {batch}, {use_by}, {foods}")
    == "leftover <2>soup(leek/7 up) 3 2027-01-11 to 2027-01-13"

  clauses = each(
    batch,
    foods,
    "{batch}, {use_by}",
    "{batch}, {foods}",
    "{use_by}, {foods}",
    "{use_by}, {batch}, {foods}",
    "{batch}, {foods}, {use_by}",
    "{batch}, {use_by}, made with",
    "batch 3, {use_by}, {foods}",
  )
  expect parse_complaint("pantry\n  2 soup, {clauses}")
    .starts_with("day:2: expected a line such as")
}

test "a leftover's number, dates and foods are checked" {
  line = "pantry\n  2 soup, batch 3 of 2027-01-11, use by 2027-01-13, made with leek"
  (good, bad) = each(
    ("batch 3", "batch x"),
    ("-11", "-32"),
    ("-13", "-00"),
    ("leek", "nothing"),
    ("leek", "leek,"),
  )
  expect parse_complaint(line.replace(good, bad)).starts_with("day:2: ")
}

test "`extras` has a list of names, all on its own line" {
  expect outline("extras Leek soup,banana") == "extras leek soup/banana"
  expect parse_complaint(each("extras", "extras soup,")) == "day:1: a name is missing"
  expect parse_complaint("pantry\nextras soup\n  banana")
    == "day:3: an indented line belongs under recipe, pantry or orders"
}
