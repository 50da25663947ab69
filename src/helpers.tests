// What the tests of several modules share.
import ./book { Book, FoodId, LotId }
import ./ledger { Destination, Ledger }
import ./plan { Effort, Plan }
import ./resolve
import ./syntax { Mistake }
import ./worlds { World }

pub fn book_of(source: Str) -> Book { resolve.to_book(syntax.parse("day", source)) }

// The first mistake in making a book of the text, or "accepted".
pub fn book_complaint(source: Str) -> Text {
  complaint(() => { _ = book_of(source) })
}

// The same for the syntax alone, so that a later mistake can't stand in for one that was missed.
pub fn parse_complaint(source: Str) -> Text {
  complaint(() => { _ = syntax.parse("day", source) })
}

fn complaint(read_text: fn() fails Mistake) -> Text {
  read_text() catch mistake { return "{mistake.place}: {mistake.message}" }
  "accepted"
}

pub fn plan_of(world: World, effort: Effort = 1) -> Plan {
  plan.make(book_of(world.source()), effort)
}

pub fn missed_orders(made: Plan) -> List<Int> { made.uncovered.map(miss => Int(miss.order)) }

pub fn food_id(day: Book, name: Str) -> FoodId {
  day.foods.find_where(food => food.name == name) else panic("the test names one of its foods")
}

// The lot of the food's undated stock.
pub fn stock_of(day: Book, name: Str) -> LotId { day.undated_lot(food_id(day, name)) }

// The foods that went in, with what went into each batch in brackets. They're square for a
// leftover.
pub fn sources(day: Book, stock: Ledger, into: Destination) -> Text {
  var names = List<Text>()
  for draw in stock.draws.filter(each => each.into == into) {
    food = day.foods[stock.lots[draw.lot].food]
    made_with = day.made_with(draw.lot).map(part => day.foods[part].name)
    inside = if draw.lot >= day.first_batch() {
      "({sources(day, stock, :batch(draw.lot))})"
    } else if made_with.is_empty() {
      ""
    } else {
      "[{made_with.join(" ")}]"
    }

    names.push(food.name + inside)
  }

  names.join(" ")
}
