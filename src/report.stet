// Writes out a plan for the cook, and the pantry that it leaves for tomorrow.
import bitset { BitSet }
import time { Date }
import unicode
import ./book { Book, Diner, FoodId, LotId, Need, OrderId, Part }
import ./dates
import ./diet
import ./exposure
import ./ledger { Destination, Draw }
import ./made_with
import ./plan { Plan }
import ./quantity { Amount, Unit }
import ./worksheet { Pick }

type Report {
  plan: read Plan,
  day: read Book,
  batch_numbers: Map<LotId, Int>,  // In cooking order.
  use_by: List<Date?>,             // For each lot.
}

pub fn write(made: Plan) -> Text {
  report = Report.new(made)
  total = made.day.orders.size.with_noun("meal", "meals")
  doubt = if made.is_priority_in_doubt {
    "A more preferred plan may have been missed.\n"
  } else {
    ""
  }

  "Covered {made.draft.served.size.with_commas()} of {total}.\n{doubt}"
    + section("CHECK BEFORE COOKING", report.warnings())
    + section("NOT COVERED", report.uncovered())
    + section("GIVEN NOTHING, as the order allows", report.given_nothing())
    + section("OUT OF DATE, throw away", report.out_of_date())
    + section("BATCHES, in cooking order", report.batches())
    + section("MEALS, each only from the batch that's named", report.meals())
    + section("EXTRAS, to eat today", report.extras())
    + section("PICKING LIST", report.picking_list())
    + section("LEFTOVERS", report.leftovers())
    + section("NO RECORDED CONTENTS, so used in no meal", report.unrecorded())
}

// All that remains and isn't yet out of date, in the language of the input.
pub fn pantry(made: Plan) -> Text {
  require made.day.today is not none

  report = Report.new(made)
  sources = made_with.of_all_lots(made.day, made.draft.stock)
  lots = worksheet.remains(made).carried.sorted_by(lot => report.shelf_place(lot))
  "pantry\n" + lots.map(lot => "  {report.pantry_line(lot, sources[lot])}\n").join("")
}

fn Report.new(made: Plan) -> Report {
  var batch_numbers = Map<LotId, Int>()
  for at, batch in worksheet.cooking_order(made) { batch_numbers[batch] = at + 1 }
  use_by = dates.use_by(made.day, made.draft.stock)
  Report { plan: made, day: made.day, batch_numbers, use_by }
}

fn Report.warnings(self) -> Text {
  var text = ""
  for id in Set.of(@day.orders.map(order => order.diner)) {
    diner = @day.diners[id]
    for excluded in @alphabetical(diner.excludes) {
      served = exposure.served_contents(@day, @plan.draft.stock, id, excluded)
      if served.is_empty() { continue }
      names = @alphabetical(served).map(food => @day.foods[food].name).join(", ")
      text += "{diner.name} excludes {@day.foods[excluded].name}, "
      text += "and is served some of its contents: {names}\n"
    }
  }

  text
}

fn Report.alphabetical(self, foods: [FoodId]) -> List<FoodId> {
  foods.sorted_by(food => unicode.name_key(@day.foods[food].name))
}

fn Report.uncovered(self) -> Text {
  var text = ""
  for miss in @plan.uncovered {
    text += @order_line(miss.order)

    diner = @day.diners[@day.orders[miss.order].diner]
    for food in miss.blame.refused.iter() { text += "  {@refusal(diner, food)}\n" }
    short = miss.blame.short.list().map(food => @day.foods[food].name)
    if not short.is_empty() { text += "  not enough: {short.sorted().join(", ")}\n" }
    if not miss.is_certain {
      text += "  not every way was tried: a higher --effort may find one\n"
    }
  }

  text
}

fn Report.given_nothing(self) -> Text {
  unfed = @plan.draft.served.filter(order => @draws_into(:meal(order)).is_empty())
  unfed.sorted().map(order => @order_line(order)).join("")
}

fn Report.order_line(self, id: OrderId) -> Text {
  order = @day.orders[id]
  meal = @day.needs[order.meal]
  wanted = meal.alternatives.map(parts => @alternative(meal, parts)).join(" or ")
  "{@day.diners[order.diner].name}: {wanted}\n"
}

fn Report.refusal(self, diner: Diner, food: FoodId) -> Text {
  path = diet.trace_refusal(@day.foods, diner.excludes, food)
  reason = if diner.excludes.has(path[path.size - 1]) { "excluded" } else { "no recorded contents" }
  "{reason}: {path.reversed().map(id => @day.foods[id].name).join(", in ")}"
}

fn Report.out_of_date(self) -> Text {
  var rows = List<List<Text>>()
  for id in worksheet.remains(@plan).thrown_away.sorted_by(id => @shelf_place(id)) {
    lot = @plan.draft.stock.lots[id]
    rows.push([@amount(lot.food, lot.size), @source(id)])
  }

  unicode.format_table(rows, [:right])
}

fn Report.batches(self) -> Text {
  var text = ""
  for batch, number in @batch_numbers {
    lot = @plan.draft.stock.lots[batch]
    text += "Batch {number}: {@day.foods[lot.food].name}, makes {@amount(lot.food, lot.size)}\n"

    var rows = List<List<Text>>()
    for draw in @draws_into(:batch(batch)) { rows.push([@drawn_amount(draw), @source(draw.lot)]) }
    text += indent(unicode.format_table(rows, [:right]))
    for note in @substitutions(:batch(batch)) { text += "  * {note}\n" }
  }

  text
}

fn Report.meals(self) -> Text {
  var rows = List<List<Text>>()
  for order in @plan.draft.served.sorted() {
    servings = @draws_into(:meal(order)).map(draw => @serving(draw))
    rows.push([@day.diners[@day.orders[order].diner].name, joined(servings)])
    for note in @substitutions(:meal(order)) { rows.push(["", "* {note}"]) }
  }

  unicode.format_table(rows, [])
}

fn Report.extras(self) -> Text {
  var rows = List<List<Text>>()
  for draw in @plan.draft.stock.draws {
    if draw.into is :extra(diner) { rows.push([@day.diners[diner].name, @serving(draw)]) }
  }

  unicode.format_table(rows, [])
}

fn Report.serving(self, draw: Draw) -> Text { "{@drawn_amount(draw)} {@source(draw.lot)}" }

fn Report.picking_list(self) -> Text {
  var rows = List<List<Text>>()
  for pick in worksheet.picks(@plan).sorted_by(pick => @shelf_place(pick.lot)) {
    Pick { lot, amount, leaves } = pick
    food = @plan.draft.stock.lots[lot].food
    rows.push([@amount(food, amount), @source(lot), "leaves {@amount(food, leaves)}"])
  }

  unicode.format_table(rows, [:right])
}

// Sorts by name, and then by date, with undated stock last. Lots that tie are already in sequence.
fn Report.shelf_place(self, lot: LotId) -> (Text, Int) {
  name = unicode.name_key(@day.foods[@plan.draft.stock.lots[lot].food].name)
  (name, if @use_by[lot] is some(date) { date.day_number() } else { Int.max_value() })
}

fn Report.leftovers(self) -> Text {
  stock = @plan.draft.stock
  var rows = List<List<Text>>()
  for batch, _ in @batch_numbers {
    if stock.left[batch] == 0 { continue }
    amount = @amount(stock.lots[batch].food, stock.left[batch])
    rows.push([amount, @source(batch) + @date_clause(batch)])
  }

  unicode.format_table(rows, [:right])
}

fn Report.pantry_line(self, lot: LotId, made_with: BitSet) -> Text {
  food = @day.foods[@plan.draft.stock.lots[lot].food]
  var amount = quantity.show(@plan.draft.stock.left[lot], food.measure)

  // "2 L eggs" would be read back as two litres.
  first_word = food.name.cut(' ').0.lower_ascii()
  if food.measure is :count and Unit.from_name(first_word) is not none { amount += " portions" }

  (batch, cooked_on) = @origin(lot) else return "{amount} {food.name}{@date_clause(lot)}"
  names = @alphabetical(made_with.list()).map(id => @day.foods[id].name).join(", ")
  "{amount} {food.name}, batch {batch} of {cooked_on}{@date_clause(lot)}, made with {names}"
}

// The number of the lot's batch, and the day that it was cooked.
fn Report.origin(self, lot: LotId) -> (Int, Date)? {
  if @batch_numbers.get(lot) is some(number) { return (number, try @day.today) }
  item = try @day.item_at(lot)
  origin = try item.origin
  (origin.batch, origin.cooked_on)
}

fn Report.unrecorded(self) -> Text {
  names = @day.foods.filter(food => not food.is_recorded()).map(food => "{food.name}\n")
  names.sorted_by(name => unicode.name_key(name)).join("")
}

fn Report.substitutions(self, into: Destination) -> List<Text> {
  var notes = List<Text>()
  for decision in @plan.draft.decisions {
    if decision.branch == 0 or decision.into != into { continue }
    :alternative(id) = decision.fork else continue
    need = @day.needs[id]
    taken = @alternative(need, need.alternatives[decision.branch])
    notes.push("{taken} instead of {@alternative(need, need.alternatives[0])}")
  }

  notes
}

fn Report.draws_into(self, into: Destination) -> List<Draw> {
  @plan.draft.stock.draws.filter(draw => draw.into == into)
}

fn Report.source(self, lot: LotId) -> Text {
  name = @day.foods[@plan.draft.stock.lots[lot].food].name
  if @batch_numbers.get(lot) is some(number) { return "{name} (batch {number})" }
  item = @day.item_at(lot) else return name
  origin = item.origin else return "{name} (use by {item.use_by})"
  "{name} (batch {origin.batch} of {origin.cooked_on})"
}

fn Report.date_clause(self, lot: LotId) -> Text {
  if @use_by[lot] is some(date) { ", use by {date}" } else { "" }
}

fn Report.drawn_amount(self, draw: Draw) -> Text {
  @amount(@plan.draft.stock.lots[draw.lot].food, draw.amount)
}

fn Report.amount(self, food: FoodId, amount: Amount) -> Text {
  quantity.show(amount, @day.foods[food].measure)
}

// Has amounts only if the names wouldn't tell it from another of the need's alternatives.
fn Report.alternative(self, need: Need, parts: [Part]) -> Text {
  names = @names(parts)
  if need.alternatives.count(other => @names(other) == names) == 1 { return names }
  joined(parts.map(part => "{@amount(part.food, part.amount)} {@day.foods[part.food].name}"))
}

fn Report.names(self, parts: [Part]) -> Text {
  joined(parts.map(part => @day.foods[part.food].name))
}

fn joined(parts: [Text]) -> Text {
  if parts.is_empty() { "nothing" } else { parts.join(" + ") }
}

fn section(title: Str, body: Str) -> Text {
  if body.is_empty() { "" } else { "\n{title}\n{indent(body)}" }
}

fn indent(text: Str) -> Text { text.lines().map(line => "  {line}\n").join("") }
