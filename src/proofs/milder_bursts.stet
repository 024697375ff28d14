// Shows that a milder burst is never less likely to last than a harsher one. A larger buffer makes
// a burst milder, and so does rounding down, while rounding up makes it harsher.
import ../camera { Amount, Camera, Confidence, Rounding, Trial }
import ../model { all_ways, can_advertise, lasting_ways, meets, rounded, ways_from }
import ./terms { by_size, level_with, ways_with }

// Whether they're the same, or the first never makes an amount smaller and the second never makes
// one larger.
pub spec fn is_as_harsh(harsh: Rounding, mild: Rounding) -> Bool {
  harsh == mild or (harsh is not :down(_) and mild is not :up(_))
}

spec fn is_as_harsh_trial(harsh: Trial, mild: Trial) -> Bool {
  identical(harsh.scene, mild.scene)
    and identical(harsh.card, mild.card)
    and harsh.buffer <= mild.buffer
    and is_as_harsh(harsh.rounding, mild.rounding)
}

pub proof fn lasts_no_more_often(harsh: Trial, mild: Trial, frames: Int) {
  require is_as_harsh_trial(harsh, mild)
  claim lasting_ways(harsh, frames) <= lasting_ways(mild, frames)
  claim all_ways(harsh, frames) == all_ways(mild, frames)

  stays_fuller(harsh, mild, frames, 0, 0, 0, false)
  stays_fuller(harsh, mild, frames, 0, 0, 0, true)
}

pub proof fn milder_meets_too(harsh: Trial, mild: Trial, frames: Int, confidence: Confidence) {
  require is_as_harsh_trial(harsh, mild)
  claim if meets(harsh, frames, confidence) { meets(mild, frames, confidence) }

  lasts_no_more_often(harsh, mild, frames)
}

// The harsher burst has the camera's own rounding and `buffer`, and the milder one has `rounding`
// and `larger`.
pub proof fn milder_advertises_too(
  harsh: Camera,
  buffer: Amount,
  rounding: Rounding,
  larger: Amount,
  frames: Int,
  confidence: Confidence,
) {
  require is_as_harsh(harsh.rounding, rounding), buffer <= larger
  claim if can_advertise(harsh, buffer, frames, confidence) {
    can_advertise(Camera { ..harsh, rounding }, larger, frames, confidence)
  }

  prove every scene in harsh.scenes {
    every card in harsh.cards {
      if meets(Trial { scene, card, buffer, rounding: harsh.rounding }, frames, confidence) {
        meets(Trial { scene, card, buffer: larger, rounding }, frames, confidence)
      }
    }
  } by {
    milder_meets_too(
      Trial { scene, card, buffer, rounding: harsh.rounding },
      Trial { scene, card, buffer: larger, rounding },
      frames,
      confidence,
    )
  }
}

// Given the same pictures and the same pauses, the harsher buffer always holds at least as much.
proof fn stays_fuller(
  harsh: Trial,
  mild: Trial,
  frames: Int,
  ticks: Int,
  high: Int,
  low: Int,
  is_paused: Bool,
) {
  spec card = harsh.card

  require is_as_harsh_trial(harsh, mild), ticks >= 0, high >= low

  claim ways_from(harsh, frames, ticks, high, is_paused)
    <= ways_from(mild, frames, ticks, low, is_paused)

  decreases (frames, ticks)

  if frames > 0 and ticks > 0 {
    high_left = if is_paused { high } else { max(high - card.written_per_tick, 0) }
    low_left = if is_paused { low } else { max(low - card.written_per_tick, 0) }
    stays_fuller(harsh, mild, frames, ticks - 1, high_left, low_left, false)
    stays_fuller(harsh, mild, frames, ticks - 1, high_left, low_left, true)
  } else if frames > 0 {
    prove every size in harsh.scene.sizes {
      ways_with(size, harsh, frames - 1, high, is_paused)
        <= ways_with(size, mild, frames - 1, low, is_paused)
    } by {
      rounds_no_lower(harsh.rounding, mild.rounding, high, low)
      stays_fuller(
        harsh,
        mild,
        frames - 1,
        card.ticks_per_frame,
        level_with(size, harsh, high),
        level_with(size, mild, low),
        is_paused,
      )
    }

    by_size(harsh, frames - 1, high, is_paused)
    by_size(mild, frames - 1, low, is_paused)
  }
}

proof fn rounds_no_lower(harsh: Rounding, mild: Rounding, high: Int, low: Int) {
  require is_as_harsh(harsh, mild), high >= low
  claim rounded(high, harsh) >= rounded(low, mild)
}
