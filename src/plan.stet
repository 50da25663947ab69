// Decides which orders are covered, and how.
import ./audit
import ./book { Book, OrderId }
import ./completeness
import ./dates
import ./extras
import ./kitchen { Kitchen }
import ./leftovers
import ./ranking { Ranking }
import ./search { Blame, Draft, Outcome, Stall, Strategy }
import ./upgrade

// Multiplies the work that's done for an order before giving up on it.
pub type Effort = u32 where it >= 1

// With up to this many orders, preferences go strictly by priority.
const max_strict_orders = 10

// Each patience is how many steps a search may take without getting any further.
data Limits {
  patience: Int,
  restarts: Int,  // How many times to start the day again for one order.
  restart_patience: Int,
  replan_patience: Int,
  upgrade_patience: Int,
  strict_patience: Int,
}

fn Limits.new(effort: Effort) -> Limits {
  Limits {
    patience: 100_000 * Int(effort),
    restarts: 100 * Int(effort),
    restart_patience: 1_000,
    replan_patience: 1_000 * Int(effort),
    upgrade_patience: 10_000 * Int(effort),
    strict_patience: 1_000_000 * Int(effort),
  }
}

pub data Miss {
  order: OrderId,
  blame: Blame = Blame {},
  is_certain: Bool,  // Every way of changing the earlier meals was ruled out.
}

pub type Plan {
  pub readonly day: Book,
  pub readonly draft: Draft,
  pub readonly uncovered: List<Miss>,
  // Preferences should go strictly by priority, but the search gave up before it was sure of that.
  pub readonly is_priority_in_doubt: Bool,
}
  claim audit.is_safe(@day, @draft.stock)
  claim dates.is_fresh(@day, @draft.stock)
  claim @draft.stock.is_stocked_from(@day)
  claim @draft.stock.is_within_pantry(@day)
  claim extras.nobody_gets_two(@draft.stock)
  claim completeness.is_complete(@day, @draft, @uncovered.map(miss => miss.order))

// Takes the orders as a priority list. Making room for one may change earlier meals, but never
// drops them.
pub fn make(day: Book, effort: Effort = 1) -> Plan {
  claim result.day == day

  make_within(day, Limits.new(effort))
}

fn make_within(day: Book, limits: Limits) -> Plan {
  claim result.day == day

  kitchen = Kitchen.new(dates.pooled(day))
  var planner = Planner.new(kitchen, limits)
  planner.take_orders()
  planner.use_spare_food()

  is_priority_in_doubt = day.orders.size <= max_strict_orders and not planner.enforce_priority()
  if is_priority_in_doubt { planner.use_spare_food() }

  settled = dates.deal(day, planner.draft.stock)
  draft = Draft { ..planner.draft, stock: extras.hand_out(day, settled) }
  uncovered = planner.missed
  if not dates.passes(day, draft.stock) { panic("the search never uses what's out of date") }
  if not audit.passes(day, draft.stock) { panic("nobody is served an unsuitable meal or extra") }
  if not completeness.passes(day, draft, uncovered.map(miss => miss.order)) {
    panic("the search makes each meal and batch in full, and nothing else")
  }

  Plan { day, draft, uncovered, is_priority_in_doubt }
}

type Planner {
  kitchen: read Kitchen,
  limits: Limits,
  ranking: Ranking,
  draft: Draft,
  missed: List<Miss> = [],
  has_restarted: Bool = false,  // A restart sets preferences aside.
  is_makeshift: Bool = false,   // The draft may not be the first that a plain search would find.
}
  claim @draft.stock.is_stocked_from(@kitchen.day)

fn Planner.new(kitchen: Kitchen, limits: Limits) -> Planner {
  Planner { kitchen, limits, ranking: Ranking.new(kitchen), draft: Draft.new(kitchen.day) }
}

fn Planner.take_orders(edit self) {
  for order in 0..@kitchen.day.orders.size { @admit(order) }
  if @has_restarted { @restore_preferences() }
  @review_misses()
}

fn Planner.admit(edit self, order: OrderId) {
  if @missed.first_where(miss => @kitchen.day.are_alike(miss.order, order)) is some(earlier) {
    return @missed.push(Miss { ..earlier, order })
  }

  match @find_room(order) {
    :found(larger) => @draft = larger
    :no_way(_) => @missed.push(Miss { order, is_certain: true })
    :gave_up(_) => if not @serve_ready(order) { @missed.push(Miss { order, is_certain: false }) }
  }
}

// A search that gives up on cooking one choice never reaches the next. This looks for one that's
// spare and needs no cooking, which is too little work to give up on.
fn Planner.serve_ready(edit self, order: OrderId) -> Bool {
  strategy = Strategy { ranking: @ranking, patience: Int.max_value(), may_cook: false }
  :found(larger) = search.extend(@kitchen, @draft, [order], strategy) else return false

  // Otherwise each search that makes room for a later order would give up at the same place.
  taken = larger.decisions[@draft.decisions.size].branch
  @ranking.put_off_cooking(@kitchen.day, @kitchen.day.orders[order].meal, taken)
  @draft = larger
  @is_makeshift = true
  true
}

fn Planner.find_room(edit self, order: OrderId) -> Outcome {
  added = @extend(@draft, [order])
  if added is :found(_) { return added }

  // There's no point in changing other meals for one that the whole pantry couldn't make.
  alone = @try_alone(order)
  if alone is :no_way(_) { return alone }

  sequence = @draft.served + [order]
  together = @extend(Draft.new(@kitchen.day), sequence)
  if together is :gave_up(stall) { @restart(sequence, stall) } else { together }
}

// On a large day, backing up one choice at a time never reaches the early ones. So this starts
// again, several times. Each time it plans first for whoever was left short, and is more sparing
// with what they lacked.
fn Planner.restart(edit self, take sequence: List<OrderId>, take stall: Stall) -> Outcome {
  var thrifty = @ranking
  for _ in 0..@limits.restarts {
    thrifty.spare(@kitchen, stall.short)
    stalled = sequence.remove(stall.at)
    sequence.insert(0, stalled)

    strategy = Strategy { ranking: thrifty, patience: @limits.restart_patience }
    outcome = search.extend(@kitchen, Draft.new(@kitchen.day), sequence, strategy)
    if outcome is :found(_) {
      @ranking = thrifty
      @has_restarted = true
      @is_makeshift = true
    }

    :gave_up(next_stall) = outcome else return outcome
    stall = next_stall
  }

  :gave_up(stall)
}

// Sparing a food everywhere saves more of it than was needed. This gives each decision in turn the
// most preferred alternative that still lets the rest of the day be finished.
fn Planner.restore_preferences(edit self) {
  // Earlier orders get first pick, unless the day only works with someone moved ahead of them.
  if @replan(@draft.served.sorted(), settled: []) is some(in_order) { @draft = in_order }

  var at: Size = 0
  while at < @draft.decisions.size {
    if @improve(at) is some(better) { @draft = better }
    at += 1
  }
}

fn Planner.improve(self, at: Size) -> Draft? {
  decision = @draft.decisions[at]
  if decision.fork is not :alternative(_) { return none }

  for preferred in 0..decision.branch {
    var settled = @draft.decisions[..at].map(earlier => earlier.branch)
    settled.push(preferred)
    if @replan(@draft.served, settled) is some(better) { return better }
  }

  none
}

fn Planner.replan(self, sequence: [OrderId], take settled: List<Size>) -> Draft? {
  strategy = Strategy { ranking: @ranking, patience: @limits.replan_patience, settled }
  outcome = search.extend(@kitchen, Draft.new(@kitchen.day), sequence, strategy)
  if outcome is :found(draft) { draft } else { none }
}

// An upgrade frees its substitute, and using a leftover may free a batch's food. A missed meal or
// another upgrade may be able to use that.
fn Planner.use_spare_food(edit self) {
  while (@is_makeshift and @hand_out_spare_food()) or @use_leftovers() { @review_misses() }
}

// Returns true if any had been passed over.
fn Planner.use_leftovers(edit self) -> Bool {
  @draft = leftovers.use_first(@kitchen, @draft) else return false
  while leftovers.use_first(@kitchen, @draft) is some(better) { @draft = better }
  @is_makeshift = true
  true
}

// Replanning may give up, and leave someone with a substitute though what they wanted is spare.
// Meals get first pick of it, by priority, and then the batches' lines. Returns true if any did.
fn Planner.hand_out_spare_food(edit self) -> Bool {
  strategy = Strategy { ranking: Ranking.new(@kitchen), patience: @limits.upgrade_patience }
  var has_changed = false
  for order in @draft.served.sorted() {
    at = @draft.decisions.find_where(decision => decision.into == :meal(order))
      else panic("a meal begins with the choice of its alternative")
    if @try_upgrade(at, strategy) { has_changed = true }
  }

  var at: Size = 0
  while at < @draft.decisions.size {
    if @draft.decisions[at].into is :batch(_) and @try_upgrade(at, strategy) { has_changed = true }
    at += 1
  }

  has_changed
}

fn Planner.try_upgrade(edit self, at: Size, strategy: Strategy) -> Bool {
  @draft = upgrade.attempt(@kitchen, @draft, at, strategy) else return false
  true
}

// The most preferred plan is the first that's found with the orders in sequence and no food being
// spared. If that passes over a leftover, the helping takes it, and all that follows is decided
// again. Returns true if the draft is sure to be that plan.
fn Planner.enforce_priority(edit self) -> Bool {
  loop {
    settled: List<Size> = if @is_makeshift or not @draft.served.is_sorted() {
      []
    } else {
      leftovers.with_larger_share(@kitchen, @draft) else break
    }

    @ranking = Ranking.new(@kitchen)
    strategy = Strategy { ranking: @ranking, patience: @limits.strict_patience, settled }
    outcome = search.extend(@kitchen, Draft.new(@kitchen.day), @draft.served.sorted(), strategy)
    :found(best) = outcome else return false
    @draft = best
    @is_makeshift = false

    // Other food is left now, so this may cover a missed order, out of its turn.
    @review_misses()
  }

  // An order that was given up on may have had a better claim to a later one's food.
  @missed.all(miss => miss.is_certain or @draft.served.all(order => order < miss.order))
}

// Finds why the whole pantry can't make each missed order, or else why what's left of it can't.
fn Planner.review_misses(edit self) {
  var uncovered = List<Miss>()
  for miss in @missed {
    if @try_alone(miss.order) is :no_way(blame) {
      uncovered.push(Miss { ..miss, blame })
      continue
    }

    match @extend(@draft, [miss.order]) {
      // A later change made room that its own search didn't find.
      :found(larger) => @draft = larger
      :no_way(blame) => uncovered.push(Miss { ..miss, blame })
      :gave_up(_) => uncovered.push(miss)
    }
  }

  // This comes last, since an order that was just covered may have left some of a new batch.
  @missed.clear()
  for miss in uncovered {
    if miss.is_certain or not @serve_ready(miss.order) { @missed.push(miss) }
  }
}

fn Planner.try_alone(self, order: OrderId) -> Outcome { @extend(Draft.new(@kitchen.day), [order]) }

fn Planner.extend(self, draft: Draft, orders: [OrderId]) -> Outcome {
  proved require draft.stock.is_stocked_from(@kitchen.day)

  strategy = Strategy { ranking: @ranking, patience: @limits.patience }
  search.extend(@kitchen, draft, orders, strategy)
}
