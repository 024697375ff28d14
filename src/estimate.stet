// Estimates the odds in floating point, which is many times quicker than counting. An estimate only
// tells the exact search where to look first, so a poor one costs time but changes no answer.
import ./bins
import ./camera { Amount, Confidence, Count, StateOdds, Trial }

// No outcome that's possible is carried on with less of a chance than this. A float would round the
// rarest to 0, and they're the ones that decide the memory for a confidence of 100%.
const least_chance = 1e-250

// The chance of one level of the buffer, by the card's state in the next tick.
data Chances { writing: F64 = 0.0, paused: F64 = 0.0 }

// Returns the chance of a stall that a confidence allows. It's subtracted before it's rounded, so
// that a confidence close to 1 isn't taken for 1.
pub fn allowed_risk(confidence: Confidence) -> F64 {
  all = confidence.denominator.to_integer()
  all.sub(confidence.numerator.to_integer()).divide_to_float(all)
    else panic("a confidence is from 0 to 1")
}

// Returns roughly the chance that one of the first `length` frames is delayed. It's 0 only if none
// can be.
pub fn risk(trial: Trial, length: Count) -> F64 {
  Trial { scene, card, buffer, rounding } = trial
  var levels = Map<Amount, Chances>(), next = Map<Amount, Chances>(), delayed = 0.0
  spread(edit levels, 0, 1.0, card.first_tick)
  (sizes, total_weight) = (bins.gather(trial), F64(scene.total_weight()))
  for _ in 0..length {
    for size in sizes {
      (amount, share) = (size.key, F64(size.value) / total_weight)
      for level, chances in levels {
        if level + amount <= buffer {
          edit reached = next.get_or_insert(level + amount, Chances {})
          reached.writing += chances.writing * share
          reached.paused += chances.paused * share
        } else {
          delayed += (chances.writing + chances.paused) * share
        }
      }
    }

    swap(edit levels, edit next)
    next.clear()
    for _ in 0..card.ticks_per_frame {
      for level, chances in levels {
        spread(
          edit next,
          max(level - card.written_per_tick, 0),
          chances.writing,
          card.after_writing,
        )
        spread(edit next, level, chances.paused, card.after_pausing)
      }

      swap(edit levels, edit next)
      next.clear()
    }

    if rounding == :exact { continue }

    for level, chances in levels {
      edit reached = next.get_or_insert(rounding.apply(level), Chances {})
      reached.writing += chances.writing
      reached.paused += chances.paused
    }

    swap(edit levels, edit next)
    next.clear()
  }

  delayed
}

fn spread(edit levels: Map<Amount, Chances>, level: Amount, chance: F64, odds: StateOdds) {
  if chance == 0.0 { return }

  share = max(chance, least_chance) / F64(odds.total_weight())
  edit reached = levels.get_or_insert(level, Chances {})
  reached.writing += share * F64(odds.writing)
  reached.paused += share * F64(odds.paused)
}
