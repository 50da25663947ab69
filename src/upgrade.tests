import ./completeness
import ./helpers { book_of, sources }
import ./ranking { Ranking }

const records = """
  plain butter, oil, leek
  recipe soup makes 2
    1 butter or 1 oil
  recipe pie makes 2
    1 soup
  recipe salad makes 1
    nothing or 1 leek
  recipe stew makes 1
    2 soup
    1 leek or 2 soup
  diner Ada excludes nothing
  diner Bo excludes butter
  pantry
    1 butter
    1 oil
    1 leek
  orders

  """

// Plans the orders with their first choices settled, and then tries to upgrade these decisions.
fn upgraded(orders: Str, take settled: List<Size>, positions: [Size]) -> List<Text> {
  day = book_of("{records} {orders.replace(",", "\n")}")
  kitchen = Kitchen.new(day)
  ranking = Ranking.new(kitchen)
  strategy = Strategy { ranking, patience: 100, settled }
  all = List.filled_by(day.orders.size, order => Size(order))
  :found(first) = search.extend(kitchen, Draft.new(day), all, strategy) else panic("it can be made")

  var draft = first
  for position in positions {
    if attempt(kitchen, draft, position, strategy) is some(better) { draft = better }
  }

  expect completeness.passes(day, draft, [])
  all.map(order => sources(day, draft.stock, :meal(order)))
}

test "a batch gets its preferred ingredient only if that suits all who eat it" {
  expect upgraded("Ada: soup, Ada: pie", [0, 1], [1]) == ["soup(butter)", "pie(soup(butter))"]
  expect upgraded("Ada: soup, Bo: pie", [0, 1], [1]) == ["soup(oil)", "pie(soup(oil))"]
}

test "a substitute's batches are returned, unless someone else shares them" {
  expect upgraded("Ada: butter or pie", [1], [0]) == ["butter"]
  expect upgraded("Ada: butter or pie, Ada: soup", [1], [0])
    == ["pie(soup(butter))", "soup(butter)"]
}

test "once a batch is upgraded, its leftovers don't go to someone that it no longer suits" {
  orders = "Bo: pie or leek, Ada: pie"
  expect upgraded(orders, [1, 0, 0, 1], [0]) == ["pie(soup(oil))", "pie(soup(oil))"]
  expect upgraded(orders, [1, 0, 0, 1], [3, 0]) == ["pie(soup(oil))", "pie(soup(butter))"]
}

test "a batch isn't upgraded to nothing at all" {
  expect upgraded("Ada: salad", [], [1]) == ["salad(leek)"]
}

test "a substitute returns its own batch, and not another line's batch of the same food" {
  settled: List<Size> = [0, 0, 0, 0, 1]
  expect upgraded("Ada: stew", settled, []) == ["stew(soup(butter) soup(oil))"]
  expect upgraded("Ada: stew", settled, [4]) == ["stew(soup(butter) leek)"]
}
