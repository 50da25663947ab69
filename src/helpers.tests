import ./book { Book, FoodId }
import ./ledger { Destination, Ledger }
import ./resolve
import ./syntax

pub fn book_of(source: Str) -> Book { resolve.to_book(syntax.parse("day", source)) }

pub fn food_id(day: Book, name: Str) -> FoodId {
  day.foods.find_where(food => food.name == name) else panic("the test names one of its foods")
}

// The foods that went in, with what went into each batch in brackets.
pub fn sources(day: Book, stock: Ledger, into: Destination) -> Text {
  var names = List<Text>()
  for draw in stock.draws.filter(each => each.into == into) {
    food = day.foods[stock.lots[draw.lot].food]
    inside = if food.kind is :recipe(_) { "({sources(day, stock, :batch(draw.lot))})" } else { "" }
    names.push(food.name + inside)
  }

  names.join(" ")
}
