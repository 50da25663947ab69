import ./book { Book, FoodId }
import ./resolve
import ./syntax

pub fn book_of(source: Str) -> Book { resolve.to_book(syntax.parse("day", source)) }

pub fn food_id(day: Book, name: Str) -> FoodId {
  day.foods.find_where(food => food.name == name) else panic("the test names one of its foods")
}
