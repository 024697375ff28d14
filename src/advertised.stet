// Finds the burst length that a company can print.
import parallel
import ./burst { Frame }
import ./camera { Camera, Confidence, Count, Trial, max_number }
import ./fraction { Fraction, whole }
import ./model
import ./proofs/longer_bursts

// The odds of a burst, and the longest count that they support.
pub data Outlook { frames: List<Frame>, count: Int }

// `outlooks[s][c]` is for scene s on card c, and `count` holds for all of them.
pub data Rating { outlooks: List<List<Outlook>>, count: Int }

// Whether it has this trial's odds, and the largest count that they support.
pub spec fn Outlook.is_for(self, trial: Trial, length: Int, confidence: Confidence) -> Bool {
  burst.cover_burst(@frames, length)
    and burst.are_odds_of(@frames, trial)
    and is_count_for(trial, length, confidence, @count)
}

// Whether each scene on each card has its own outlook, in its own place.
pub spec fn Rating.has_outlooks_for(
  self,
  camera: Camera,
  length: Int,
  confidence: Confidence,
) -> Bool {
  @outlooks.size == camera.scenes.size and every s, scene in camera.scenes {
    @outlooks[s].size == camera.cards.size and every c, card in camera.cards {
      trial = Trial { scene, card, buffer: camera.buffer, rounding: camera.rounding }
      @outlooks[s][c].is_for(trial, length, confidence)
    }
  }
}

// Whether every count up to the advertised one meets the confidence, and no larger one does.
pub spec fn Rating.has_count_for(
  self,
  camera: Camera,
  length: Int,
  confidence: Confidence,
) -> Bool {
  0 <= @count <= length and every frames in 1..=length {
    model.can_advertise(camera, camera.buffer, frames, confidence) == (frames <= @count)
  }
}

pub fn rate(camera: Camera, length: Count, confidence: Confidence) -> Rating {
  claim result.has_outlooks_for(camera, length, confidence)
  claim result.has_count_for(camera, length, confidence)

  outlooks = parallel.map(camera.scenes, scene => parallel.map(camera.cards, card => {
    outlook_for(camera.trial(scene, card), length, confidence)
  }))

  prove every s, scene in camera.scenes {
    outlooks[s].size == camera.cards.size and every c, card in camera.cards {
      outlooks[s][c].is_for(camera.trial(scene, card), length, confidence)
    }
  }

  Rating { outlooks, count: least_count(outlooks, length) }
}

spec fn is_count_for(trial: Trial, length: Int, confidence: Confidence, count: Int) -> Bool {
  0 <= count <= length
    and every frames in 1..=length { model.meets(trial, frames, confidence) == (frames <= count) }
}

fn outlook_for(trial: Trial, length: Count, confidence: Confidence) -> Outlook {
  claim result.is_for(trial, length, confidence)

  frames = burst.follow(trial, length)
  var count = 0
  while count < frames.size and frames[count].lasting_chance().compare(confidence) >= 0 {
    count += 1
  }

  prove count == length or count < frames.size
  prove every longer in count + 1..=length { not model.meets(trial, longer, confidence) } by {
    longer_bursts.longer_fails_too(trial, count + 1, longer, confidence)
  }

  Outlook { frames, count }
}

// Returns the chance that none of the first `target` frames is delayed.
pub fn Outlook.chance_of_reaching(self, target: Count) -> Fraction {
  claim every trial: Trial {
    every length in target..=max_number {
      if burst.cover_burst(@frames, length) and burst.are_odds_of(@frames, trial) {
        result.equals(model.lasting_ways(trial, target), model.all_ways(trial, target))
      }
    }
  } by {
    if target > @frames.size { longer_bursts.never_lasts_again(trial, @frames.size, target) }
  }

  // The frames end early only if a stall has become certain.
  if target > @frames.size { whole(0) } else { @frames[target - 1].lasting_chance() }
}

fn least_count(outlooks: [List<Outlook>], length: Count) -> Int {
  claim result <= length
  claim every row in outlooks {
    every outlook in row { result <= outlook.count }
  }

  claim result == length or any row in outlooks {
    any outlook in row { outlook.count == result }
  }

  var count: Int = length
  for row in outlooks {
    for outlook in row { count = min(count, outlook.count) }
  }

  count
}
