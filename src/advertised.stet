// Finds the burst length that a company can print.
import parallel
import ./burst { Frame }
import ./camera { Camera, Confidence, Count, Trial }

// The odds of a burst, and the longest count that they support.
pub data Outlook { frames: List<Frame>, count: Int }

// `outlooks[s][c]` is for scene s on card c, and `count` holds for all of them.
pub data Rating { outlooks: List<List<Outlook>>, count: Int }

pub fn rate(camera: Camera, length: Count, confidence: Confidence) -> Rating {
  outlooks = parallel.map(camera.scenes, scene => parallel.map(camera.cards, card => {
    frames = burst.follow(Trial { scene, card, buffer: camera.buffer }, length)
    count = confident_count(frames, confidence)
    Outlook { frames, count }
  }))

  var count: Int = length
  for row in outlooks {
    for outlook in row { count = min(count, outlook.count) }
  }

  Rating { outlooks, count }
}

// Counts the frames before the first one whose chance of being on time is below the confidence.
fn confident_count(frames: [Frame], confidence: Confidence) -> Int {
  frames.find_where(frame => frame.lasting_chance().compare(confidence) < 0) else frames.size
}
