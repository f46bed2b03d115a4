// Facts about being lost, which the proofs of the bottleneck and the solver share.
part of outlook

pub proof fn plan_fails(position: Position, firm: SquareSet, plan: Plan) {
  require is_lost(position, firm)
  claim not may_finish(position, firm, plan.stages)

  unfold is_lost(position, firm)
}

proof fn real_plan_counts(position: Position, firm: SquareSet, stages: [Stage]) {
  require gets_everyone_across(position, stages)
  claim may_finish(position, firm, stages)
  decreases stages.size

  if stages.first() is some(stage) { real_plan_counts(stage.next, firm, stages[1..]) }
}
