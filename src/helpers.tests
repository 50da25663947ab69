import ./book { Book, FoodId, LotId }
import ./ledger { Destination, Ledger }
import ./resolve
import ./syntax

pub fn book_of(source: Str) -> Book { resolve.to_book(syntax.parse("day", source)) }

pub fn food_id(day: Book, name: Str) -> FoodId {
  day.foods.find_where(food => food.name == name) else panic("the test names one of its foods")
}

// The lot of the food's undated stock.
pub fn stock_of(day: Book, name: Str) -> LotId { day.undated_lot(food_id(day, name)) }

// The foods that went in, with what went into each batch in brackets. They're square for a
// leftover.
pub fn sources(day: Book, stock: Ledger, into: Destination) -> Text {
  var names = List<Text>()
  for draw in stock.draws.filter(each => each.into == into) {
    food = day.foods[stock.lots[draw.lot].food]
    made_with = day.made_with(draw.lot).map(part => day.foods[part].name)
    inside = if draw.lot >= day.first_batch() {
      "({sources(day, stock, :batch(draw.lot))})"
    } else if made_with.is_empty() {
      ""
    } else {
      "[{made_with.join(" ")}]"
    }

    names.push(food.name + inside)
  }

  names.join(" ")
}
