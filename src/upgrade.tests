import bitset { BitSet }
import random
import ./book { LotId }
import ./completeness
import ./helpers { book_of, sources }
import ./ledger { Ledger }
import ./ranking { Ranking }
import ./worlds { World }

const records = """
  plain butter, oil, leek
  recipe soup makes 2
    1 butter or 1 oil
  recipe pie makes 2
    1 soup
  recipe salad makes 1
    nothing or 1 leek
  recipe stew makes 1
    2 soup
    1 leek or 2 soup
  diner Ada excludes nothing
  diner Bo excludes butter
  pantry
    1 butter
    1 oil
    1 leek
  orders

  """

// Plans the orders with their first choices settled, and then tries to upgrade these decisions.
fn upgraded(orders: Str, take settled: List<Size>, positions: [Size]) -> List<Text> {
  day = book_of("{records} {orders.replace(",", "\n")}")
  kitchen = Kitchen.new(day)
  ranking = Ranking.new(kitchen)
  strategy = Strategy { ranking, patience: 100, settled }
  all = List.filled_by(day.orders.size, order => Size(order))
  :found(first) = search.extend(kitchen, Draft.new(day), all, strategy) else panic("it can be made")

  var draft = first
  for position in positions {
    if attempt(kitchen, draft, position, strategy) is some(better) { draft = better }
  }

  expect completeness.passes(day, draft, [])
  all.map(order => sources(day, draft.stock, :meal(order)))
}

test "a batch gets its preferred ingredient only if that suits all who eat it" {
  expect upgraded("Ada: soup, Ada: pie", [0, 1], [1]) == ["soup(butter)", "pie(soup(butter))"]
  expect upgraded("Ada: soup, Bo: pie", [0, 1], [1]) == ["soup(oil)", "pie(soup(oil))"]
}

test "a substitute's batches are returned, unless someone else shares them" {
  expect upgraded("Ada: butter or pie", [1], [0]) == ["butter"]
  expect upgraded("Ada: butter or pie, Ada: soup", [1], [0])
    == ["pie(soup(butter))", "soup(butter)"]
}

test "once a batch is upgraded, its leftovers don't go to someone that it no longer suits" {
  orders = "Bo: pie or leek, Ada: pie"
  expect upgraded(orders, [1, 0, 0, 1], [0]) == ["pie(soup(oil))", "pie(soup(oil))"]
  expect upgraded(orders, [1, 0, 0, 1], [3, 0]) == ["pie(soup(oil))", "pie(soup(butter))"]
}

test "a batch isn't upgraded to nothing at all" {
  expect upgraded("Ada: salad", [], [1]) == ["salad(leek)"]
}

test "a substitute returns its own batch, and not another line's batch of the same food" {
  settled: List<Size> = [0, 0, 0, 0, 1]
  expect upgraded("Ada: stew", settled, []) == ["stew(soup(butter) soup(oil))"]
  expect upgraded("Ada: stew", settled, [4]) == ["stew(soup(butter) leek)"]
}

// Plans what it can of a day, with some foods being spared so that substitutes are common.
fn draft_with_substitutes(kitchen: Kitchen, seed: u64) -> Draft {
  var rng = random.new(seed), ranking = Ranking.new(kitchen), draft = Draft.new(kitchen.day)
  for order in 0..kitchen.day.orders.size {
    ranking.spare(kitchen, BitSet.of([rng.below(kitchen.day.foods.size)]))
    outcome = search.extend(kitchen, copy draft, [order], Strategy { ranking, patience: 1000 })
    if outcome is :found(larger) { draft = larger }
  }

  draft
}

// The positions of the draws that a decision made. A search meets a batch's lines in turn, so they
// follow those of the earlier lines.
fn reserved_by(day: Book, draft: Draft, position: Size) -> List<Int> {
  (into, draws) = (draft.decisions[position].into, draft.stock.draws)
  var reserved = List<Int>(), at = 0
  for decision in draft.decisions[..position + 1].filter(each => each.into == into) {
    :alternative(need) = decision.fork else continue
    reserved.clear()
    var owed = day.needs[need].alternatives[decision.branch].sum(part => Int(part.amount))
    while owed > 0 {
      if draws[at].into == into {
        reserved.push(at)
        owed -= draws[at].amount
      }

      at += 1
    }
  }

  reserved
}

// Each lot's food and what's left of it, and the draws that remain, once these are returned. A
// batch that's whole again returns its own draws, which came earlier.
fn after_returning(day: Book, stock: Ledger, returned: [Int]) -> (List<(Size, Int)>, List<Draw>) {
  var left = stock.left, kept = List<Draw>(), gone = List<LotId>()
  for at, draw in reverse stock.draws {
    if returned.has(at) or (draw.into is :batch(batch) and gone.has(batch)) {
      left[draw.lot] += draw.amount
      is_whole = left[draw.lot] == stock.lots[draw.lot].size
      if draw.lot >= day.first_batch() and is_whole { gone.push(draw.lot) }
    } else {
      kept.insert(0, draw)
    }
  }

  for edit draw in kept {
    draw.lot -= gone.count(lot => lot < draw.lot)
    if draw.into is :batch(batch) { draw.into = :batch(batch - gone.count(lot => lot < batch)) }
  }

  var lots = List.filled_by(left.size, id => (stock.lots[id].food, left[id]))
  for lot in reverse gone.sorted() { _ = lots.remove(lot) }
  (lots, kept)
}

fn expect_exact_returns(seed: u64) {
  day = book_of(World.varied(seed).repeated(3).source())
  draft = draft_with_substitutes(Kitchen.new(day), seed)
  for position, decision in draft.decisions {
    :alternative(need) = decision.fork else continue
    after = take_back(day, draft, need, decision.into).0.stock
    (lots, draws) = after_returning(day, draft.stock, reserved_by(day, draft, position))
    expect List.filled_by(after.lots.size, id => (after.lots[id].food, after.left[id])) == lots
    expect after.draws == draws
  }
}

test "taking back any alternative returns just what it had reserved, to the same lots" (seed: u64) {
  expect_exact_returns(seed)
}

test "taking back is exact on each of 200 fixed days" {
  for seed in u64(0)..200 { expect_exact_returns(seed) }
}
