fn turn(name: Str, minute: Int, rise: Rise = 900, is_own: Bool = false) -> Turn {
  Turn { id: "id of {name}", name, applied_at: Moment.epoch() + 1m * minute, rise, is_own }
}

// Those who are granted, and then those who aren't.
fn names(plan: Plan) -> List<Text> {
  [plan.grants(), plan.not_granted()].map(turns => turns.map(it => it.name).join(" "))
}

test "the earliest application comes first, and a tie goes by name as people sort it" {
  turns = [turn("Al", 9), turn("Fay", 2), turn("Éva", 2), turn("bo", 2), turn("Zed", 1)]
  expect names(plan_for(turns, 9000)) == ["Zed bo Éva Fay Al", ""]
  expect names(plan_for(turns, 2700)) == ["Zed bo Éva", "Fay Al"]
}

test "the fund has to cover a rise to the cent, and a smaller one doesn't jump the queue" {
  turns = [turn("bo", 1, rise: 600), turn("ann", 2), turn("di", 3, rise: 0.01)]
  expect names(plan_for(turns, 599.99)) == ["", "bo ann di"]
  expect names(plan_for(turns, 1499.99)) == ["bo", "ann di"]
  expect names(plan_for(turns, 1500)) == ["bo ann", "di"]
  plan = plan_for(turns, 1300)
  expect plan.total() == 600 and plan.left == 700
  expect plan_for([], 5) == Plan { covered: [], uncovered: [], left: 5 }
}

test "a caseworker's own household isn't granted, but keeps its place" {
  turns = [turn("cara", 1, is_own: true), turn("ann", 2, rise: 350), turn("bo", 3)]
  expect names(plan_for(turns, 2150)) == ["ann bo", "cara"]
  expect names(plan_for(turns, 2149)) == ["ann", "cara bo"]
  expect names(plan_for(turns, 899)) == ["", "cara ann bo"]
  expect plan_for(turns, 2149).total() == 350
}
