// Which foods a diner may be given.
import ./book { Food, FoodId }

// `inner` is `outer`, or is within `depth` levels of it in the recorded contents.
pub spec fn contains(foods: [Food], outer: Int, inner: Int, depth: Int) -> Bool {
  decreases depth

  outer == inner
    or (depth > 0
      and 0 <= outer < foods.size
      and foods[outer].kind is :ingredient(contents)
      and any part in contents { contains(foods, part, inner, depth - 1) })
}

// The food itself is recorded and isn't excluded. This says nothing of what's inside it.
pub spec fn is_harmless(foods: [Food], excludes: [FoodId], id: Int) -> Bool {
  0 <= id < foods.size
    and foods[id].kind is not :unrecorded
    and not (foods[id].kind is :recipe(recipe) and recipe.needs.size == 0)
    and every excluded in excludes { excluded != id }
}

// A food is allowed exactly when it's harmless and all its contents are allowed.
pub spec fn follows_rule(foods: [Food], excludes: [FoodId], allowed: [Bool]) -> Bool {
  allowed.size <= foods.size and every id in 0..allowed.size {
    allowed[id]
      == (is_harmless(foods, excludes, id) and contents_are_allowed(foods[id], allowed[..id]))
  }
}

spec fn contents_are_allowed(food: Food, allowed: [Bool]) -> Bool {
  if food.kind is :ingredient(contents) {
    every part in contents { part < allowed.size and allowed[part] }
  } else {
    true
  }
}

// Has a flag for each food. A recipe with lines is allowed unless it's excluded by name, since
// what's in a batch depends on the alternatives that were taken for it.
pub fn allowed_foods(foods: [Food], excludes: [FoodId]) -> List<Bool> {
  claim result.size == foods.size and follows_rule(foods, excludes, result)

  var allowed = List<Bool>()
  for id, food in foods {
    is_clear_inside = match food.kind {
      :ingredient(contents) => contents.all(part => allowed[part])
      :unrecorded | :recipe(_) => true
    }

    allowed.push(food.is_recorded() and is_clear_inside and not excludes.has(id))
  }

  allowed
}

// Follows the contents of a food that isn't allowed, down to one that's excluded or unrecorded.
pub fn trace_refusal(foods: [Food], excludes: [FoodId], refused: FoodId) -> List<FoodId> {
  allowed = allowed_foods(foods, excludes)
  var path: List<FoodId> = [refused], food = refused
  while not excludes.has(food) and foods[food].kind is :ingredient(contents) {
    food = contents.first_where(part => not allowed[part]) else panic("a refusal has a cause")
    path.push(food)
  }

  path
}

// Nothing excluded or unrecorded is inside an allowed food, however deeply it's nested.
pub proof fn allowed_throughout(
  foods: [Food],
  excludes: [FoodId],
  allowed: [Bool],
  outer: Int,
  inner: Int,
  depth: Int,
) {
  require follows_rule(foods, excludes, allowed)
  require 0 <= outer < allowed.size and allowed[outer]
  claim if contains(foods, outer, inner, depth) { is_harmless(foods, excludes, inner) }
  decreases depth

  if depth > 0 and foods[outer].kind is :ingredient(contents) {
    prove every part in contents {
      if contains(foods, part, inner, depth - 1) { is_harmless(foods, excludes, inner) }
    } by {
      allowed_throughout(foods, excludes, allowed, part, inner, depth - 1)
    }
  }
}
