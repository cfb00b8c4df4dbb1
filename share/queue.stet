// The order in which Grant all takes the households under To grant, and where the fund stops it.
import extra/text_order
import ./money { Usd }

pub type Rise = Usd where 0 < it <= 1_000_000

// What Grant all sorts by: the earliest application, then the name as people sort it, then the id.
// The office's list sorts by this too, so that it shows the order that Grant all will follow. It's
// inline so that the proofs about those sorts can see into it.
pub inline fn place_in_queue(applied_at: Moment, name: Text, id: Text) -> (Moment, Text, Text) {
  (applied_at, text_order.sort_key(name), id)
}

// `rise` is what granting the household takes from the fund. `is_own` marks the household of the
// caseworker who is granting.
pub data Turn { key id: Text, name: Text, applied_at: Moment, rise: Rise, is_own: Bool = false }

// The fund reaches those who are `covered`, and then has `left`, which is too little for the first
// who is `uncovered`.
pub data Plan { covered: List<Turn>, uncovered: List<Turn>, left: Usd }

// Nobody grants their own household. It still counts as covered, so that those who applied later
// don't take its money before another caseworker comes to it.
pub fn Plan.grants(self) -> List<Turn> { @covered.filter(it => not it.is_own) }

pub fn Plan.total(self) -> Usd { @grants().sum(it => it.rise) }

pub fn Plan.not_granted(self) -> List<Turn> { @covered.filter(it => it.is_own) + @uncovered }

// What a caseworker agrees to: each household to grant, by its id, with its rise.
pub data Batch { season_id: Int, rises: List<(Text, Rise)> }

pub fn Plan.batch(self, season_id: Int) -> Batch {
  Batch { season_id, rises: @grants().map(it => (it.id, it.rise)) }
}

pub fn plan_for(turns: [Turn], available: Usd) -> Plan {
  claim is_permutation(result.covered + result.uncovered, turns)
  claim is_fair(result, available)

  queue = turns.sorted_by(it => place_in_queue(it.applied_at, it.name, it.id))
  var left = available
  for count, turn in queue {
    invariant left.units == available.units - queue[..count].sum(it => it.rise.units)
    invariant count == 0 or left >= 0

    if turn.rise > left {
      return Plan { covered: queue[..count], uncovered: queue[count..], left }
    }

    left -= turn.rise
  }

  Plan { covered: queue, uncovered: [], left }
}

// Whether it keeps to the order, spends no more than there is, and stops only where it has to.
pub spec fn is_fair(plan: Plan, available: Usd) -> Bool {
  is_in_order((plan.covered + plan.uncovered).map(it => (it.applied_at, it.name, it.id)))
    and plan.left.units == available.units - plan.covered.sum(it => it.rise.units)
    and (plan.covered.is_empty() or plan.left >= 0)
    and if plan.uncovered.first() is some(stop) { stop.rise > plan.left }
}

// So a later application is never covered ahead of an earlier one.
pub proof fn the_earliest_are_covered(plan: Plan, available: Usd) {
  require is_fair(plan, available)
  claim every ahead in plan.covered {
    every behind in plan.uncovered { ahead.applied_at <= behind.applied_at }
  }

  spec queue = plan.covered + plan.uncovered
  prove every i in 0..plan.covered.size {
    every j in 0..plan.uncovered.size {
      queue[i].applied_at <= queue[plan.covered.size + j].applied_at
    }
  }
}

// Whether these households, each with its application's time, its name and its id, are in Grant
// all's order. The id settles a full tie, so any households have just one such order. This checks
// `place_in_queue`, so it mustn't call that.
pub spec fn is_in_order(queue: [(Moment, Text, Text)]) -> Bool {
  every behind in 0..queue.size {
    every ahead in 0..behind {
      ((time, name, id), (later_time, later_name, later_id)) = (queue[ahead], queue[behind])
      (key, later_key) = (text_order.sort_key(name), text_order.sort_key(later_name))
      time < later_time
        or (time == later_time and (key < later_key or (key == later_key and id <= later_id)))
    }
  }
}
