// The plan that a keeper is following, and what ends it.
import json { Json }
import ./brood { Cycle }
import ./forest { Forest }
import ./game { Deed }
import ./plans { Carry, Plan, is_plan, judge }

// This is all that's kept of a plan. Its collision and eggs are worked out afresh from the forest.
pub data Intent { wanted: Cycle, carry: Carry }

pub Intent is Json

pub fn Intent.of(plan: Plan) -> Intent { Intent { wanted: plan.wanted, carry: plan.carry } }

pub fn Intent.plan_in(self, forest: Forest) -> Plan? { judge(forest, @wanted, @carry) }

// How a game came to change. A `revisit` is Undo, Redo or turning back.
pub type Change = passing_year | move(Deed) | revisit | new_forest

pub type Outcome = goes_on | ends_quietly | is_off

spec fn works(intent: Intent, forest: Forest) -> Bool {
  any plan: Plan {
    plan.carry == intent.carry and is_plan(plan, forest, intent.wanted)
  }
}

// What becomes of it when a change turns one forest into another.
pub fn Intent.outcome(self, before: Forest, change: Change, after: Forest) -> Outcome {
  spec is_done_with = change == :new_forest
    or (before.year == @carry.year
      and change == :move(:carry(@carry.from, @carry.to, @carry.cycle, :all)))
  claim (result == :goes_on) == (works(self, before) and not is_done_with and works(self, after))
  claim (result == :is_off) == (works(self, before) and not is_done_with and not works(self, after))

  // It was saved, but didn't work and so wasn't on show. The change mustn't revive it.
  if @plan_in(before) is none { return :ends_quietly }

  is_carried_out = change == :move(@carry.deed()) and before.year == @carry.year
  if is_carried_out or change == :new_forest { return :ends_quietly }
  if @plan_in(after) is none { :is_off } else { :goes_on }
}
