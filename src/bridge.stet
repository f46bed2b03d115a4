// A puzzle that's fit to play, since it comes with a way to get everyone across.
import ./finding { Finding, way_by }
import ./position { Position, Stage, gets_everyone_across }

pub type Bridge {
  pub readonly title: Text,
  pub readonly story: Text?,
  pub readonly start: Position,
  pub readonly plan: List<Stage>,
}
  claim gets_everyone_across(@start, @plan)

pub fn Bridge.new(title: Str, take story: Text?, start: Position, plan: [Stage]) -> Bridge {
  proved require gets_everyone_across(start, plan)

  Bridge { title, story, start, plan }
}

// Returns the position after the first `made` crossings of the plan.
fn Bridge.planned_after(self, made: Size) -> read Position {
  require made <= @plan.size

  if made == 0 { @start } else { @plan[made - 1].next }
}

// Returns the rest of the plan, if `made` crossings have led to the same position as the plan's.
// They may have been other crossings, or the same ones in another order.
pub fn Bridge.finding_at(self, made: Size, position: Position) -> Finding {
  claim result.is_true_of(position)

  if made > @plan.size or position != @planned_after(made) { return :unknown }
  proof rest_of_plan_works(self, made)
  way_by(@plan[made..])
}

proof fn rest_of_plan_works(bridge: Bridge, made: Size) {
  require made <= bridge.plan.size
  claim gets_everyone_across(bridge.planned_after(made), bridge.plan[made..])

  if made > 0 { rest_of_plan_works(bridge, made - 1) }
}
