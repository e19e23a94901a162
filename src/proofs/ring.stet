part of ring

spec fn step_between(
  world: World,
  next: World,
  paddy: Int,
  heard: Message?,
  sent: Message?,
) -> Step {
  require 0 <= paddy < world.controllers.size, paddy < next.controllers.size

  Step { before: world.controllers[paddy], heard, after: next.controllers[paddy], sent }
}

// What a ring's claims need to hold again, once one controller has taken an allowed step.
proof fn step_keeps_rules(world: World, next: World, step: Step, turns: [Token]) {
  require world.is_safe(), world.steps_to(next, step)
  require every turn in turns { has_reached(world, turn) }
  claim next.is_safe() and next.goes_by_newest()
  claim every turn in turns { has_reached(next, turn) } by {
    laps.stays_reached(world, next, step, turn)
  }

  claim if step.after.role is :watering(_, _) { has_reached(next, next.newest) }

  safety.step_keeps_safety(world, next, step)
  safety.safety_means(next)
  if step.after.role is :watering(_, _) { laps.watering_is_reached(next, step.after.paddy) }
}
