// Shows that a larger buffer never makes a burst less likely to last.
import ../camera { Amount, Camera, Confidence, Trial }
import ../model { all_ways, can_advertise, lasting_ways, meets, ways_from }
import ./terms { by_size, level_with, ways_with }

pub proof fn smaller_fails_too(
  camera: Camera,
  buffer: Amount,
  smaller: Amount,
  frames: Int,
  confidence: Confidence,
) {
  require smaller <= buffer, not can_advertise(camera, buffer, frames, confidence)
  claim not can_advertise(camera, smaller, frames, confidence)

  spec rounding = camera.rounding
  prove every scene in camera.scenes {
    every card in camera.cards {
      if meets(Trial { scene, card, buffer: smaller, rounding }, frames, confidence) {
        meets(Trial { scene, card, buffer, rounding }, frames, confidence)
      }
    }
  } by {
    larger_meets_too(
      Trial { scene, card, buffer: smaller, rounding },
      Trial { scene, card, buffer, rounding },
      frames,
      confidence,
    )
  }
}

spec fn has_more_room(large: Trial, small: Trial) -> Bool {
  identical(large.scene, small.scene)
    and identical(large.card, small.card)
    and large.rounding == small.rounding
    and large.buffer >= small.buffer
}

proof fn larger_meets_too(small: Trial, large: Trial, frames: Int, confidence: Confidence) {
  require has_more_room(large, small), meets(small, frames, confidence)
  claim meets(large, frames, confidence)

  more_room(small, large, frames, 0, 0, false)
  more_room(small, large, frames, 0, 0, true)
  same_ways_in_all(small, large, frames)
}

proof fn same_ways_in_all(small: Trial, large: Trial, frames: Int) {
  require has_more_room(large, small)
  claim all_ways(small, frames) == all_ways(large, frames)
}

proof fn more_room(
  small: Trial,
  large: Trial,
  frames: Int,
  ticks: Int,
  level: Int,
  is_paused: Bool,
) {
  require has_more_room(large, small), ticks >= 0
  claim 0
    <= ways_from(small, frames, ticks, level, is_paused)
    <= ways_from(large, frames, ticks, level, is_paused)
  decreases (frames, ticks)

  if frames > 0 and ticks > 0 {
    left = if is_paused { level } else { max(level - small.card.written_per_tick, 0) }
    more_room(small, large, frames, ticks - 1, left, false)
    more_room(small, large, frames, ticks - 1, left, true)
  } else if frames > 0 {
    prove every size in small.scene.sizes {
      0
        <= ways_with(size, small, frames - 1, level, is_paused)
        <= ways_with(size, large, frames - 1, level, is_paused)
    } by {
      more_room(
        small,
        large,
        frames - 1,
        small.card.ticks_per_frame,
        level_with(size, small, level),
        is_paused,
      )
    }

    by_size(small, frames - 1, level, is_paused)
    by_size(large, frames - 1, level, is_paused)
  }
}
