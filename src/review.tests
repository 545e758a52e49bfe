import ./model { Kitchen, tripped }
import ./review_report

test "following the advice always gives a plan that trips nothing" (random: Kitchen) {
  var plan = random.plan()
  before = Review.of(plan, 0)
  expect review_report.findings(plan, before).any(finding => finding.tone is :bad)
    == (before.verdict is not :passes)

  before.apply(edit plan)
  after = Review.of(plan, 0)
  expect after.verdict is :passes and after.offer is none
  expect tripped(plan, after.circuit.order.map(load => load.row)).is_empty()
  expect plan.rows.size == random.plan().rows.size
}
