// Lets a test write a whole day on one line, and read its meals as short texts.
import ./helpers { book_of, sources }
import ./plan

pub const regulars = """
  plain milk, oil, leek, rice, egg
  ingredient butter contains milk
  diner Ada excludes nothing
  diner Bo excludes milk
  diner Cy excludes egg

  """

pub const soup = "recipe soup makes 2\n  1 leek\n  1 butter or 1 oil\n"

// A leek makes twice as much broth as pie.
pub const pie = "recipe pie makes 4\n  1 leek\n  1 butter or 1 oil\n"
pub const broth = "recipe broth makes 8\n  1 leek"

// Each order's meal, with what went into each batch in brackets.
fn meals(source: Str) -> List<Text> {
  day = book_of(regulars + source)
  made = plan.make(day)
  List.filled_by(day.orders.size, order => sources(day, made.draft.stock, :meal(order)))
}

// The pantry's lines, and the orders, are separated by commas.
pub fn day_of(recipes: Str, pantry: Str, orders: Str) -> List<Text> {
  meals("{recipes}\npantry\n {pantry.replace(",", "\n")}\norders\n {orders.replace(",", "\n")}")
}

// Plans a day whose pantry also has these leftovers. Each is like "2 soup: leek, oil".
pub fn day_after(leftovers: [Text], recipes: Str, pantry: Str, orders: Str) -> List<Text> {
  var source = "{recipes}\ntoday 2027-01-12\npantry\n"
  for at, leftover in leftovers {
    clauses = ", batch {at + 1} of 2027-01-11, use by 2027-01-12, made with"
    source += "  {leftover.replace(":", clauses)}\n"
  }

  day_of(source, pantry, orders)
}
