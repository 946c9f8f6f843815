// The text of a letter's receipt.
import ./letters { Letter, Plan }

pub fn text(letter: Letter, plan: Plan) -> Text {
  var out = "Receipt for {letter.file_name}\n\n"
  out.add("Addressed to {letter.addresses.join(", ")}\n")
  out.add("Routed on {plan.day} by rules {plan.version}\n")
  for desk in plan.routing.desks { out.add("  to {desk.end}: {desk.describe()}\n") }
  for dead_end in plan.routing.dead_ends { out.add("  dead end: {dead_end.describe()}\n") }
  out + "Outcome: {summary(plan)}\n"
}

pub fn summary(plan: Plan) -> Text {
  delivered = "delivered to {plan.recipients().size.with_noun("desk", "desks")}"
  if plan.tray() is :returned { "{delivered}, and returned to the mailroom" } else { delivered }
}
