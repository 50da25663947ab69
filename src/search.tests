// Small days that are written by hand, and show how the search chooses and backs up.
import ./shorthand { day_of, soup }

test "the first alternative that's suitable and in stock is taken" {
  expect day_of(soup, "leek, butter, oil", "Ada: soup") == ["soup(leek butter)"]
  expect day_of(soup, "leek, oil", "Ada: soup") == ["soup(leek oil)"]
  expect day_of(soup, "leek, butter, oil", "Bo: soup") == ["soup(leek oil)"]
  expect day_of(soup, "leek, butter, rice", "Bo: soup or rice") == ["rice"]
}

test "an unrecorded ingredient is passed over, even for a diner who excludes nothing" {
  expect day_of("", "tin, rice", "Ada: tin or rice, Ada: tin") == ["rice", ""]
}

test "a recipe with no lines is passed over, and so is a dish that needs it" {
  recipes = "recipe soup makes 4\nrecipe pie makes 1\n  1 soup\n  1 leek"
  expect day_of(recipes, "leek, rice", "Ada: soup, Ada: pie, Ada: soup or rice") == ["", "", "rice"]
}

test "a batch whose lines are all optional still needs something in it" {
  salad = "recipe salad makes 1\n  leek or nothing\n  nothing or egg"
  expect day_of(salad, "rice", "Ada: salad, Ada: salad or rice") == ["", "rice"]
  expect day_of(salad, "leek, egg", "Ada: salad, Ada: salad") == ["salad(leek)", "salad(egg)"]
  expect day_of(salad, "leek, egg", "Ada: salad, Cy: salad") == ["salad(egg)", "salad(leek)"]
  expect day_of(salad, "leek", "Ada: salad, Bo: leek") == ["salad(leek)", ""]
  expect day_of("recipe air makes 1\n  nothing", "rice", "Ada: air") == [""]
}

test "an abandoned alternative and an uncovered meal leave their stock for others" {
  expect day_of(soup, "leek, rice", "Ada: soup or rice, Ada: leek + egg, Bo: leek")
    == ["rice", "", "leek"]
}

test "an earlier meal is changed for a later diner, but is never dropped" {
  expect day_of("", "egg, rice", "Ada: rice or egg, Cy: rice or egg, Bo: egg")
    == ["egg", "rice", ""]
}

test "a nested batch is cooked another way, so that two dishes can share it" {
  recipes = soup + "recipe pie makes 1\n  1 soup\nrecipe risotto makes 1\n  1 soup\n  1 rice"
  expect day_of(recipes, "leek, butter, oil, rice", "Ada: pie, Bo: risotto")
    == ["pie(soup(leek oil))", "risotto(soup(leek oil) rice)"]
}

test "leftovers don't go to someone who excludes what's deep inside them" {
  recipes = soup + "recipe pie makes 2\n  1 soup"
  expect day_of(recipes, "leek, butter", "Ada: pie, Bo: pie or soup, Cy: pie")
    == ["pie(soup(leek butter))", "", "pie(soup(leek butter))"]
}

test "leftovers are saved for the diner who can't eat any other batch" {
  expect day_of(soup, "2 leek, butter, oil", "Bo: soup, Ada: soup, Bo: soup")
    == ["soup(leek oil)", "soup(leek butter)", "soup(leek oil)"]
}

test "only whole batches are cooked" {
  expect day_of(soup, "1.5 leek, 1.5 oil", "Ada: 3 soup") == [""]
  expect day_of(soup, "2 leek, butter, oil", "Ada: 3 soup") == ["soup(leek butter) soup(leek oil)"]
}

test "a helping is split between batches when that's the only way to feed everyone" {
  rolls = "recipe roll makes 2\n  1 butter or 1 egg"
  expect day_of(rolls, "butter, egg", "Ada: 2 roll, Bo: roll, Cy: roll")
    == ["roll(butter) roll(egg)", "roll(egg)", "roll(butter)"]
}

test "an earlier order's garnish comes before a later order's first choice, but not its meal" {
  pilaf = "recipe pilaf makes 1\n  1 rice\n  1 egg or nothing"
  expect day_of(pilaf, "rice, egg, leek", "Ada: pilaf, Bo: egg or leek")
    == ["pilaf(rice egg)", "leek"]
  expect day_of(pilaf, "rice, egg", "Ada: pilaf, Bo: egg or leek") == ["pilaf(rice)", "egg"]
}

test "a shortage jumps back over the choices that had nothing to do with it" {
  orders = "Ada: butter or oil" + ", Ada: rice or egg".repeat(60) + ", Cy: butter"
  served = day_of("", "butter, oil, 60 rice, 60 egg", orders)
  expect served.join(" ") == "oil " + "rice ".repeat(60) + "butter"
}

test "a long recipe isn't retried in every way when its last line can't be met" {
  feast = "recipe feast makes 1\n" + "  1 rice or 1 egg\n".repeat(60) + "  1 leek"
  expect day_of(feast, "oil, 60 rice, 60 egg", "Ada: feast or oil") == ["oil"]
}

test "a meal may add up to more than one amount can hold" {
  most = "9000000000000000"
  expect day_of("recipe sea makes {most}\n  oil", "2 oil", "Ada: {most} sea + {most} sea")
    == ["sea(oil) sea(oil)"]
}
