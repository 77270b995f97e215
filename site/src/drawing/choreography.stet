// How Pip moves in each step of the dance.
import math { pi, tau }
import ../rules/dance { Step }
import ./puppet { Pose }

pub const beat_seconds = 0.4
pub const step_beats = 8
pub const step_seconds = beat_seconds * F64(step_beats)
pub const step_ms = (step_seconds * 1000.0).round().to_int_clamped()

const own_beats = 5.0

// Every step ends in a spin with both wings out. So from any side, Pip really does fill the room
// that a cut is judged by.
pub fn pose_at(step: Step, seconds: F64) -> Pose {
  beats = seconds.floor_mod(step_seconds) / beat_seconds
  if beats < own_beats { return own_move(step, beats) }

  progress = (beats - own_beats) / (F64(step_beats) - own_beats)
  wing = raised(0.5 * pi, swell(progress))
  Pose {
    turn: tau * progress * progress * (3.0 - 2.0 * progress),
    left_wing: wing,
    right_wing: wing,
  }
}

// Each move starts and ends at rest.
fn own_move(step: Step, beats: F64) -> Pose {
  effort = swell(beats / own_beats)
  sway = (pi * beats).sin() * effort
  bounce = sway.abs()
  match step {
    :strut => Pose {
      turn: 0.5 * sway,
      lean: 0.1 * sway,
      left_leg: 0.7 * sway,
      right_leg: -0.7 * sway,
    }
    :twirl => Pose {
      ..wings(2.5, effort),
      turn: -2.0 * tau * beats / own_beats,
      lift: 6.0 * effort,
    }
    :flap => Pose { ..wings(2.2, (tau * beats).sin().abs() * effort), lift: 30.0 * effort }
    :hop => Pose { ..wings(0.8, bounce), lift: 32.0 * bounce, turn: 0.6 * sway }
    :disco => Pose {
      lean: -0.1 * sway,
      left_wing: raised(2.5, max(sway, 0.0)),
      right_wing: raised(2.5, max(-sway, 0.0)),
    }
    :kick => Pose {
      ..wings(1.0, effort),
      lift: 10.0 * bounce,
      left_leg: 1.5 * max(sway, 0.0),
      right_leg: 1.5 * max(-sway, 0.0),
    }
    :leap => leap((pi * beats / own_beats).sin())
    :bow => Pose {
      ..wings(0.7, effort),
      bow: 0.32 * effort,
      turn: 0.7 * (tau * beats / own_beats).sin(),
    }
  }
}

fn leap(height: F64) -> Pose {
  Pose {
    ..wings(2.1, height),
    lift: 39.0 * height,
    left_leg: 1.2 * height,
    right_leg: -0.7 * height,
  }
}

// Rises quickly from 0 to 1, stays there, and falls back as `progress` reaches 1.
fn swell(progress: F64) -> F64 { min(5.0 * min(progress, 1.0 - progress), 1.0) }

fn raised(angle: F64, share: F64) -> F64 {
  rest = Pose {}.left_wing
  rest + (angle - rest) * share
}

fn wings(angle: F64, share: F64) -> Pose {
  Pose { left_wing: raised(angle, share), right_wing: raised(angle, share) }
}
