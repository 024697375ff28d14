// Finds the burst length that a company can print.
import parallel
import ./burst { Frame }
import ./camera { Camera, Confidence, Count, Trial }
import ./model
import ./proofs/longer_bursts

// The odds of a burst, and the longest count that they support.
pub data Outlook { frames: List<Frame>, count: Int }

// `outlooks[s][c]` is for scene s on card c, and `count` holds for all of them.
pub data Rating { outlooks: List<List<Outlook>>, count: Int }

pub fn rate(camera: Camera, length: Count, confidence: Confidence) -> Rating {
  // Every count up to the advertised one meets the confidence, and no larger one does.
  claim 0 <= result.count <= length
  claim every frames in 1..=length {
    model.can_advertise(camera, camera.buffer, frames, confidence) == (frames <= result.count)
  }

  outlooks = parallel.map(camera.scenes, scene => parallel.map(camera.cards, card => {
    outlook_for(Trial { scene, card, buffer: camera.buffer }, length, confidence)
  }))

  prove every s, scene in camera.scenes {
    outlooks[s].size == camera.cards.size and every c, card in camera.cards {
      is_count_for(
        Trial { scene, card, buffer: camera.buffer },
        length,
        confidence,
        outlooks[s][c].count,
      )
    }
  }

  Rating { outlooks, count: least_count(outlooks, length) }
}

spec fn is_count_for(trial: Trial, length: Int, confidence: Confidence, count: Int) -> Bool {
  0 <= count <= length
    and every frames in 1..=length { model.meets(trial, frames, confidence) == (frames <= count) }
}

fn outlook_for(trial: Trial, length: Count, confidence: Confidence) -> Outlook {
  claim is_count_for(trial, length, confidence, result.count)

  frames = burst.follow(trial, length)
  var count = 0
  while count < frames.size and frames[count].lasting_chance().compare(confidence) >= 0 {
    count += 1
  }

  prove count == length or count < frames.size
  prove every longer in count + 1..=length { not model.meets(trial, longer, confidence) } by {
    longer_bursts.longer_fails_too(trial, count + 1, longer, confidence)
  }

  Outlook { frames, count }
}

fn least_count(outlooks: [List<Outlook>], length: Count) -> Int {
  claim result <= length
  claim every row in outlooks {
    every outlook in row { result <= outlook.count }
  }

  claim result == length or any row in outlooks {
    any outlook in row { outlook.count == result }
  }

  var count: Int = length
  for row in outlooks {
    for outlook in row { count = min(count, outlook.count) }
  }

  count
}
