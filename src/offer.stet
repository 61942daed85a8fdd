// Plans an order and writes its reply, on a helper thread, so that other benches are heard
// meanwhile.

import cores
import tasks
import ./parcel { Parcel }
import ./planner
import ./protocol { Refusal }
import ./rules
import ./shelf { Shelf }
import ./shop { Carton, Order, max_order_size }
import ./wording

// The planner stops itself long before this, which is only for a bug.
const usual_limit = 30s

// A plan, and the reply that gives it. `scarce` has the counts that it was planned for, or is none
// for the order's usual plan.
pub data Offer { parcels: List<Parcel>, reply: Text, scarce: Shelf? }

// The plan keeps every packing rule, and the reply gives just that plan.
pub spec fn Offer.is_for(self, reference: Str, cartons: [Carton], order: Order) -> Bool {
  rules.is_fit_to_send(cartons, order, @parcels)
    and rules.sends(@parcels, order.games, cartons, order.method)
    and @reply == wording.plan(reference, @parcels)
}

// Whether the order would get this same plan from the shelf as it now is.
pub fn Offer.stands(self, shelf: Shelf) -> Bool {
  claim if result { rules.is_supplied(@parcels, shelf) }
  claim if @scarce is none and rules.is_supplied(@parcels, shelf) { result }

  if not shelf.supplies(@parcels) { return false }
  @scarce is not some(counts)
    or counts == shelf.scarce_for(@parcels.sum(parcel => parcel.placements.size))
}

fn plan_usual(reference: Str, cartons: [Carton], order: Order) -> Offer fails Refusal {
  proved require order.games.size <= max_order_size
  claim succeeds == rules.can_each_go_alone(order.games, cartons, order.method.rates)
  claim if succeeds {
    result.is_for(reference, cartons, order)
  } else {
    any game in order.games {
      not rules.can_go_alone(game, cartons, order.method.rates)
        and fails Refusal.no_carton(game.code)
    }
  }

  parcels = planner.plan(cartons, order) catch e { fail :no_carton(e.game.code) }
  Offer { parcels, reply: protocol.plan_reply(reference, parcels), scarce: none }
}

fn plan_short(
  reference: Str,
  cartons: [Carton],
  order: Order,
  usual: [Parcel],
  shelf: Shelf,
) -> Offer fails Refusal {
  proved require order.games.size <= max_order_size
  proved require rules.sends(usual, order.games, cartons, order.method)
  claim if succeeds {
    result.is_for(reference, cartons, order) and rules.is_supplied(result.parcels, shelf)
  } else {
    not rules.has_a_carton_each(order.games, cartons, order.method.rates, shelf)
      and any carton in cartons {
        rules.is_first_short(carton, cartons, usual, shelf)
          and fails Refusal.out_of_cartons(carton.code)
      }
  }

  parcels = planner.plan_from_shelf(cartons, order, usual, shelf) catch e {
    fail :out_of_cartons(e.carton.code)
  }

  Offer {
    parcels,
    reply: protocol.plan_reply(reference, parcels),
    scarce: shelf.scarce_for(order.games.size),
  }
}

fn on_helper(reference: Str, limit: Duration, plan: pure fn() -> Offer fails Refusal) -> Offer
    fails Refusal {
  offer = tasks.isolated(
    limits: tasks.Limits { cpu: :total(limit) },
    () => cores.compute(() => plan()),
  ) catch tasks.StopReport(report) {
    Log.line("order {reference} couldn't be planned: {report}")
    fail :server_error
  }

  offer else fail :busy
}

pub fn usual(reference: Str, cartons: [Carton], order: Order) -> Offer fails Refusal {
  proved require order.games.size <= max_order_size
  claim if succeeds { result.is_for(reference, cartons, order) }

  on_helper(reference, usual_limit, () => plan_usual(reference, cartons, order))
}

// `usual_offer` is for the same order. If the shelf can supply that, there's no second wait.
pub fn from_shelf(
  reference: Str,
  cartons: [Carton],
  order: Order,
  usual_offer: Offer,
  shelf: Shelf,
) -> Offer fails Refusal {
  proved require order.games.size <= max_order_size
  proved require rules.sends(usual_offer.parcels, order.games, cartons, order.method)
  claim if succeeds and usual_offer.is_for(reference, cartons, order) {
    result.is_for(reference, cartons, order) and rules.is_supplied(result.parcels, shelf)
  }

  claim if rules.is_supplied(usual_offer.parcels, shelf) { succeeds and result == usual_offer }

  if shelf.supplies(usual_offer.parcels) { return usual_offer }
  on_helper(
    reference,
    usual_limit * 2,
    () => plan_short(reference, cartons, order, usual_offer.parcels, shelf),
  )
}
