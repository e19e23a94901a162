// When an open gate will be shut, if its controller's clock keeps real time and it doesn't crash.
// That's given as a reading of the gate's meter, so it says how much a turn or a closing draws.
import ./ring { Sluice }

// What the meter will read once the gate is shut, as it stands between two seconds.
pub spec fn shuts_at(sluice: Sluice) -> Int {
  controller = sluice.controller
  match controller.role {
    :watering(_, allowed) => sluice.meter + allowed - controller.seconds_in_role - 1
    :recovering => sluice.meter + controller.shut_seconds - sluice.motor_seconds
    else => sluice.meter
  }
}

// The command refuses a gate that's any slower.
pub spec fn has_time_to_water(sluice: Sluice) -> Bool {
  2 * sluice.controller.shut_seconds < sluice.controller.ration.share
}

// The gate isn't overdue, and its motor has run for just the part of the closing that's past.
pub spec fn is_on_time(sluice: Sluice) -> Bool {
  if not has_time_to_water(sluice) or not sluice.is_up or not sluice.is_open { return true }
  left = shuts_at(sluice) - sluice.meter
  left >= 0 and sluice.motor_seconds == max(sluice.controller.shut_seconds - left, 0)
}

// What one whole second does to a sluice whose controller is up for it.
pub spec fn keeps_schedule(was: Sluice, now: Sluice) -> Bool {
  if not has_time_to_water(was) or not now.is_up { return true }
  shut_seconds = was.controller.shut_seconds

  // It's closing for just the last part of its time.
  now.is_closing() == (now.is_open and shuts_at(now) - now.meter < shut_seconds)
    and if not was.is_open {
      // A turn begins by watering, and is to draw exactly what it's allowed.
      not now.is_closing() and shuts_at(now) == was.meter + (now.allowed() else 0)
    } else if was.is_up {
      // Nothing but a crash changes that, so it's what the meter reads when the gate is shut.
      shuts_at(now) == shuts_at(was)
    } else {
      // The closing after a restart takes the whole time.
      shut_seconds == 0 or shuts_at(now) == was.meter + shut_seconds
    }
}

// The rest is how a second gets from `was` to `now`. Crashes, restarts and messages come first.
pub spec fn is_ready_to_tick(was: Sluice, now: Sluice) -> Bool {
  now.meter == was.meter
    and has_time_to_water(now) == has_time_to_water(was)
    and now.controller.shut_seconds == was.controller.shut_seconds
    and is_on_time(now)
    and if not was.is_open {
      not now.is_open
    } else if not now.is_up {
      true
    } else if was.is_up {
      now.is_open and shuts_at(now) == shuts_at(was)
    } else {
      was.controller.shut_seconds == 0
        or (now.is_open and shuts_at(now) == was.meter + was.controller.shut_seconds)
    }
}

// Then each controller ticks once, and last the water flows.
pub spec fn has_ticked(was: Sluice, now: Sluice) -> Bool {
  shut_seconds = was.controller.shut_seconds
  if not was.is_up { return now == was }
  now.is_up
    and now.meter == was.meter
    and now.motor_seconds == (if now.is_open { was.motor_seconds } else { 0 })
    and now.controller.shut_seconds == shut_seconds
    and now.controller.ration == was.controller.ration
    and match was.controller.role {
      :watering(_, allowed) => {
        seconds = was.controller.seconds_in_role + 1
        if seconds >= allowed - shut_seconds and was.motor_seconds >= shut_seconds {
          not now.is_open
        } else {
          now.allowed() == allowed and now.controller.seconds_in_role == seconds
        }
      }
      :recovering => if was.motor_seconds >= shut_seconds {
        not now.is_open
      } else {
        now.controller.role is :recovering
      }
      else => not now.is_open
        or (now.allowed() is some(allowed)
          and 2 * allowed >= was.controller.ration.share
          and now.controller.seconds_in_role == 0)
    }
}
