// The text of a letter's receipt.
import ./letters { Letter, Plan }

pub fn text(letter: Letter, plan: Plan) -> Text {
  trips = (letter.earlier + [plan]).map(trip => describe_trip(trip))
  "Receipt for {letter.file_name}\n\n{trips.join("\n")}"
}

fn describe_trip(plan: Plan) -> Text {
  addressed = if plan.is_personal { "Addressed personally" } else { "Addressed" }
  var out = "{addressed} to {plan.addresses.join(", ")}\n"
  out.add("Routed on {plan.day} by rules {plan.version}\n")
  for desk in plan.desks { out.add("  to {desk.end}: {desk.describe()}\n") }
  for person in plan.passed_over { out.add("  already had it: {person}\n") }
  for dead_end in plan.dead_ends { out.add("  dead end: {dead_end.describe()}\n") }
  out + "Outcome: {summary(plan)}\n"
}

pub fn summary(plan: Plan) -> Text {
  delivered = "delivered to {plan.recipients().size.with_noun("desk", "desks")}"
  if plan.tray() is :returned { "{delivered}, and returned to the mailroom" } else { delivered }
}
