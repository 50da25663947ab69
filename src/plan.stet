// Decides which orders are covered, and how.
import ./audit
import ./book { Book, OrderId }
import ./kitchen { Kitchen }
import ./search { Draft, Outcome }

pub type Plan {
  pub readonly day: Book,
  pub readonly draft: Draft,
  pub readonly uncovered: List<OrderId>,
}
  claim audit.is_safe(@day, @draft.stock)

// Takes the orders as a priority list. Making room for one may change earlier meals, but never
// drops them.
pub fn make(day: Book) -> Plan {
  kitchen = Kitchen.new(day)
  var draft = Draft.new(day), uncovered = List<OrderId>()
  for order in 0..day.orders.size {
    match admit(kitchen, draft, order) {
      :found(larger) => draft = larger
      :no_way(_) => uncovered.push(order)
    }
  }

  if not audit.passes(day, draft.stock) { panic("the search never serves an unsuitable meal") }
  Plan { day, draft, uncovered }
}

fn admit(kitchen: Kitchen, draft: Draft, order: OrderId) -> Outcome {
  outcome = search.extend(kitchen, draft, [order])
  if outcome is :found(_) { return outcome }
  search.extend(kitchen, Draft.new(kitchen.day), draft.served + [order])
}
