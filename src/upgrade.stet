// Changes one meal, or one line of a batch, to a more preferred alternative. It uses only food
// that's spare, so the rest of the day needn't be planned again.
import ./book { Book, NeedId }
import ./draft { Decision, Draft, renumbered }
import ./kitchen { Kitchen }
import ./ledger { Destination, Draw }
import ./made_with
import ./search { Request, Strategy }

// Gives the decision at this position the best alternative that it can have, if that's a change.
pub fn attempt(kitchen: Kitchen, draft: Draft, position: Size, strategy: Strategy) -> Draft? {
  claim if result is some(better) { better.stock.is_stocked_from(kitchen.day) }

  decision = draft.decisions[position]
  :alternative(need) = decision.fork else return none
  if decision.branch == 0 { return none }

  (freed, into) = take_back(kitchen.day, draft, need, decision.into)
  requests = [Request.for_eaters(kitchen, freed.stock, need, into)]
  for preferred in 0..decision.branch {
    outcome =
      search.meet_all(kitchen, copy freed, requests, Strategy { ..strategy, settled: [preferred] })
    :found(found) = outcome else continue

    // A batch can't lose its last line, even if `nothing` is preferred there.
    if into is :batch(_) and not found.stock.draws.any(draw => draw.into == into) { continue }

    // The new decision takes the old one's place, so that a batch's lines stay in sequence.
    var better = found
    at = freed.decisions.find(Decision { ..decision, into }) else panic("it was kept")
    better.decisions[at] = better.decisions.remove(freed.decisions.size)
    better.made_with = made_with.of_batches(kitchen.day, better.stock)
    return better
  }

  none
}

// Returns what a meal, or one line of a batch, had reserved, and drops the batches that nobody then
// uses. That renumbers the others, so this also says what `into` has become.
fn take_back(day: Book, draft: Draft, need: NeedId, into: Destination) -> (Draft, Destination) {
  claim result.0.stock.is_stocked_from(day)

  (freed, new_ids) = draft.rebuilt(day, without_parts(draft.stock.draws, need, into))
  (freed, renumbered(into, new_ids) else panic("whoever ate it still does"))
}

// Another line of the batch may have drawn the same food, and keeps it.
fn without_parts(draws: [Draw], need: NeedId, into: Destination) -> List<Draw> {
  draws.filter(draw => draw.need != need or draw.into != into)
}
