import ./camera { Camera, PictureSize, Scene }
import ./fraction { ratio, whole }
import ./samples { SmallTrial, camera_of, even_scene, steady_card }

fn table_for(camera: Camera, length: Int, confidence: Fraction, style: Style) -> List<Text> {
  draw(advertised.rate(camera, length, confidence).outlooks[0][0], style).lines().map(line => line)
}

test "each frame that can stall has a row and a bar" {
  camera = Camera { buffer: 5, scenes: [even_scene([1, 2, 2])], cards: [steady_card(0)] }
  expect table_for(camera, 5, whole(1), :percentages) == [
    "Frame  First delayed  None delayed yet",
    "  1-2             0%              100%",
    "    3       29.6297%          70.3703%  ###############",
    "    4       59.2593%          11.1111%  ##############################",
    "    5       10.6996%           0.4115%  #####",
    " none        0.4115%",
  ]
}

// One picture in `pictures` is too large for the buffer, and nothing else can delay a frame.
fn rare_camera(pictures: Int) -> Camera {
  sizes: List<PictureSize> = [
    PictureSize { amount: 1, weight: pictures - 1 },
    PictureSize { amount: 2, weight: 1 },
  ]

  Camera { buffer: 1, scenes: [Scene { name: "rare", sizes }], cards: [steady_card(1)] }
}

test "chances too small to show are added up, but not across the pair's count" {
  expect table_for(rare_camera(2_000_000), 11, ratio(999_999, 1_000_000), :percentages) == [
    "Frame  First delayed  None delayed yet",
    "  1-2       <0.0001%         >99.9999%  ######",
    " 3-11        0.0005%          99.9994%  ##############################",
    " none       99.9994%",
  ]
}

test "a chance of exactly 0.0001% has a row of its own" {
  expect table_for(rare_camera(1_000_000), 4, ratio(1, 2), :percentages) == [
    "Frame  First delayed  None delayed yet",
    "    1        0.0001%          99.9999%  ##########",
    "  2-4        0.0003%          99.9996%  ##############################",
    " none       99.9996%",
  ]
}

test "a row that's half as likely as another has half its bar" {
  expect table_for(rare_camera(1_000_000), 3, ratio(1, 2), :percentages)[1..3] == [
    "    1        0.0001%          99.9999%  ###############",
    "  2-3        0.0002%          99.9997%  ##############################",
  ]
}

test "a stall is shown however unlikely it is" {
  camera = rare_camera(1 << 60)
  expect table_for(camera, 2, whole(1), :percentages)[1..]
    == ["  1-2       <0.0001%         >99.9999%", " none      >99.9999%"]
  expect table_for(camera, 2, whole(1), :fractions)[1].starts_with("    1  1/{1 << 60} ")
}

test "the fractions that are printed total exactly one" (drawn: SmallTrial<12>) {
  camera = camera_of(drawn.trial())
  var total = whole(0)
  for line in table_for(camera, 12, ratio(1, 2), :fractions)[1..] {
    total = total.add(fraction.parse(line.words().list()[1]) else panic("it's a fraction"))
  }

  expect total == whole(1)
}
