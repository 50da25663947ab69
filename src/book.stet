// All that the cook wrote down for the day, with each name replaced by a position in a list.
import time { Date }
import ./quantity { Amount, Measure }

pub type FoodId = Size
pub type NeedId = Size
pub type DinerId = Size
pub type OrderId = Size

// A lot is something to draw on. First comes each food's undated stock, then the dated items, and
// then today's batches.
pub type LotId = Size

pub data Book {
  foods: List<Food>,  // Each comes after all that it contains or calls for.
  needs: List<Need>,
  diners: List<Diner>,
  orders: List<Order>,
  today: Date? = none,
  dated: List<Item> = [],  // The pantry's dated food, earliest first and then as it was read.
  // The foods that may go out as extras, in the order that they're offered.
  extras: List<FoodId> = [],
}

// Only a leftover has an origin.
pub data Item { food: FoodId, amount: Amount, use_by: Date, origin: Origin? = none }

// `made_with` is all that went into the batch, whatever its recipe now says. Those foods may be
// anywhere in the book.
pub data Origin { batch: Int, cooked_on: Date, made_with: List<FoodId> }

pub fn Book.undated_lot(self, food: FoodId) -> LotId { food }

// The lot of the item that's at this position in `dated`.
pub fn Book.dated_lot(self, at: Size) -> LotId { @foods.size + at }

pub fn Book.first_batch(self) -> LotId { @foods.size + @dated.size }

// This is none unless the lot is a dated item.
pub fn Book.item_at(self, lot: LotId) -> read Item? { @dated.get(lot - @foods.size) }

// This is empty unless the lot is a leftover in the pantry.
pub fn Book.made_with(self, lot: LotId) -> [FoodId] {
  item = @item_at(lot) else return []
  origin = item.origin else return []
  origin.made_with
}

// Food may be used on its date.
pub fn Book.is_out_of_date(self, lot: LotId) -> Bool {
  @item_at(lot) is some(item) and @today is some(today) and item.use_by < today
}

// `stock` is what the pantry has with no date.
pub data Food { name: Text, kind: Kind, measure: Measure, stock: Amount }

// A recipe with no lines says no more about what's in it than a bare name does.
pub fn Food.is_recorded(self) -> Bool {
  match @kind {
    :unrecorded => false
    :ingredient(_) => true
    :recipe(recipe) => not recipe.needs.is_empty()
  }
}

pub type Kind =
  | unrecorded  // It's mentioned, but nothing says what's in it.
  | ingredient(contents: List<FoodId>)
  | recipe(Recipe)

// `keeps` is how many days after today a batch may still be used.
pub data Recipe { makes: Amount, keeps: Int, needs: List<NeedId> }

// A line of a recipe, or a meal. Its alternatives are in order of preference.
pub data Need { alternatives: List<List<Part>> }

pub fn Need.all_parts(self) -> List<Part> { @alternatives.flat_map(parts => parts) }

pub data Part { food: FoodId, amount: Amount }
pub data Diner { name: Text, excludes: List<FoodId> }
pub data Order { diner: DinerId, meal: NeedId }

// The orders are for the same meal, and their diners exclude the same foods.
pub fn Book.are_alike(self, first: OrderId, second: OrderId) -> Bool {
  (a, b) = (@orders[first], @orders[second])
  @needs[a.meal] == @needs[b.meal] and @diners[a.diner].excludes == @diners[b.diner].excludes
}
