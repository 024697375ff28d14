// Tests shots and the grain, through the whole command.
import server/scenarios
import ./command { report_for, run, wrong_description }
import ./sketch { Sketch, pausing_card, scene, steady, steady_card }
import ./warning { warning_about }

with scenarios

test "shots are exact to the byte if there's no grain" {
  camera = Sketch {
    burst: 4,
    scenes: [scene("street", ["shot 10000000 B", "shot 20000001 B", "shot 10 MB"])],
    cards: [steady_card("steady", "100000000 B/s")],
  }

  expect report_for(camera, "--exact", warning_about("street")) == """
    Bursts of 4 frames at 10 fps, with a buffer of 40 MB

    Scene street, card steady
    Frame  First delayed  None delayed yet
      1-2  0              1
        3  1/27           26/27
        4  2/27           8/9
     none  8/9

    Scene   Card    Count  Reaches 4
    street  steady      3  8/9

    Advertised count at 90% confidence: 3 frames
    Extra memory to advertise 4 frames: 1 MB, for a buffer of 41 MB
    """
}

test "a scene with sizes and shots, or a grain of 0, exits with 1" {
  mixed = scene("street", ["size 10 MB 100%", "shot 20 MB", "shot 30 MB"])
  expect run("-", Sketch { scenes: [mixed] }.text())
    == wrong_description("line 9: shot can't share a scene with the size on line 8")
  expect run("-", Sketch { grain: "0 MB" }.text())
    == wrong_description("line 7: grain has to be more than 0")
}

test "the second line gives the grain, as the first gives the buffer" {
  (grain, printed) = each(("2500 kB", "2.5 MB"), ("1 B", "0.000001 MB"), ("1/3 GB", "1000/3 MB"))
  expect report_for(Sketch { ticks_per_frame: 4, grain }).lines()[1]
    == "Rounded up to a grain of {printed}"
}

test "the ranges show what a grain may have cost" {
  camera = Sketch {
    buffer: "20 MB",
    ticks_per_frame: 4,
    burst: 10,
    confidence: "99%",
    target: 8,
    grain: "1 MB",
    scenes: [scene("wall", ["size 4.5 MB 100%"])],
    cards: [steady_card("steady", "24 MB/s")],
  }

  expect report_for(camera) == """
    Bursts of 10 frames at 10 fps, with a buffer of 20 MB
    Rounded up to a grain of 1 MB

    Scene wall, card steady
    Frame  First delayed  None delayed yet
      1-6             0%              100%
        7           100%                0%  ##############################
     none             0%

    Scene  Card    Count  At most  Reaches 8
    wall   steady      6       10         0%

    Advertised count at 99% confidence: 6 frames
    Extra memory to advertise 8 frames: 6 MB, for a buffer of 26 MB
    Without the grain, the count would be from 6 to 10
    Without the grain, the extra memory would be from 0 to 6 MB
    """
}

test "a grain that divides everything costs nothing, and the caution still comes last" {
  expect report_for(Sketch { target: 3, grain: "10 MB" }, "--exact") == """
    Bursts of 5 frames at 10 fps, with a buffer of 40 MB
    Rounded up to a grain of 10 MB

    Scene plain, card budget
    Frame  First delayed  None delayed yet
      1-5  0              1
     none  1

    Scene detailed, card budget
    Frame  First delayed  None delayed yet
      1-2  0              1
        3  1/32           31/32
        4  3/16           25/32
        5  243/1024       557/1024
     none  557/1024

    Scene     Card    Count  At most  Reaches 3
    plain     budget      5        5  1
    detailed  budget      3        3  31/32

    Advertised count at 90% confidence: 3 frames
    Extra memory to advertise 3 frames: none
    Without the grain, the count would be 3
    Without the grain, the extra memory would be 0 MB

    Caution: card budget has a spell that averages fewer than 10 ticks
    Bursts may be shorter than shown, so raise ticks-per-frame to 5 or more
    """
}

test "measured pictures with a grain, in two scenes on two cards" {
  camera = Sketch {
    buffer: "150 MB",
    frame_rate: "29.97 fps",
    ticks_per_frame: 3,
    burst: 12,
    confidence: "99%",
    target: 10,
    memory_step: "4 MB",
    grain: "2500 kB",
    scenes: [
      scene("plain", ["shot 18204113 B", "shot 20117950 B", "shot 20990004 B", "shot 23000000 B"]),
      scene("detailed", ["shot 26500321 B", "shot 31000001 B", "shot 39870512 B"]),
    ],
    cards: [
      pausing_card("fast", "450 MB/s", "3 s", "100 ms"),
      pausing_card("budget", "170 MB/s", "1.5 s", "250 ms"),
    ],
  }

  expect report_for(camera) == """
    Bursts of 12 frames at 29.97 fps, with a buffer of 150 MB
    Rounded up to a grain of 2.5 MB

    Scene plain, card fast
    Frame  First delayed  None delayed yet
      1-6             0%              100%
        7        0.4966%          99.5034%  ############
        8        0.4384%          99.0650%  ###########
        9        0.5451%          98.5200%  #############
       10        0.7152%          97.8048%  ##################
       11        0.9250%          96.8799%  #######################
       12        1.1815%          95.6984%  ##############################
     none       95.6984%

    Scene plain, card budget
    Frame  First delayed  None delayed yet
      1-6             0%              100%
        7        8.9867%          91.0133%  ###
        8       20.7183%          70.2950%  ########
        9       69.1718%           1.1233%  ##############################
       10        1.1234%                0%
     none             0%

    Scene detailed, card fast
    Frame  First delayed  None delayed yet
      1-3             0%              100%
        4        0.0815%          99.9185%
        5        1.5593%          98.3592%  #
        6        4.0331%          94.3262%  ##
        7       25.5368%          68.7895%  ################
        8       45.6721%          23.1174%  ##############################
        9       20.4387%           2.6788%  #############
       10        2.5952%           0.0836%  #
       11        0.0837%                0%
     none             0%

    Scene detailed, card budget
    Frame  First delayed  None delayed yet
      1-3             0%              100%
        4        0.7285%          99.2715%
        5       44.8594%          54.4122%  #########################
        6       52.0375%           2.3747%  ##############################
        7        2.3748%                0%  #
     none             0%

    Scene     Card    Count  At most  Reaches 10
    plain     fast        8       11    97.8048%
    plain     budget      6        7          0%
    detailed  fast        4        5     0.0836%
    detailed  budget      4        4          0%

    Advertised count at 99% confidence: 4 frames
    Extra memory to advertise 10 frames: 204 MB, for a buffer of 354 MB
    Without the grain, the count would be 4
    Without the grain, the extra memory would be from 176 to 204 MB

    Caution: card fast has a spell that averages fewer than 10 ticks
    Bursts may be shorter than shown, so raise ticks-per-frame to 4 or more
    """
}

test "a grain may be larger than the buffer" {
  camera = Sketch {
    target: 2,
    grain: "50 MB",
    scenes: [scene("wall", ["shot 10 MB"])],
    cards: [steady],
  }

  expect report_for(camera) == """
    Bursts of 5 frames at 10 fps, with a buffer of 40 MB
    Rounded up to a grain of 50 MB

    Scene wall, card steady
    Frame  First delayed  None delayed yet
        1           100%                0%  ##############################
     none             0%

    Scene  Card    Count  At most  Reaches 2
    wall   steady      0        5         0%

    Advertised count at 90% confidence: 0 frames
    Extra memory to advertise 2 frames: 60 MB, for a buffer of 100 MB
    Without the grain, the count would be from 0 to 5
    Without the grain, the extra memory would be from 0 to 60 MB
    """
}

test "a grain needn't divide the buffer, the memory step or what a card writes" {
  camera = Sketch {
    buffer: "11.5 MB",
    frame_rate: "1 fps",
    ticks_per_frame: 2,
    burst: 4,
    confidence: "75%",
    target: 3,
    memory_step: "250 kB",
    grain: "2 MB",
    scenes: [scene("street", ["size 3 MB 1/2", "size 5 MB 1/2"])],
    cards: [pausing_card("slow", "3 MB/s", "1 s", "1 s", starts: "paused")],
  }

  expect report_for(camera, "--exact") == """
    Bursts of 4 frames at 1 fps, with a buffer of 11.5 MB
    Rounded up to a grain of 2 MB

    Scene street, card slow
    Frame  First delayed  None delayed yet
        1  0              1
        2  1/4            3/4
        3  23/32          1/32
        4  1/32           0
     none  0

    Scene   Card  Count  At most  Reaches 3
    street  slow      2        4  1/32

    Advertised count at 75% confidence: 2 frames
    Extra memory to advertise 3 frames: 4.5 MB, for a buffer of 16 MB
    Without the grain, the count would be from 2 to 4
    Without the grain, the extra memory would be from 0 to 4.5 MB

    Caution: card slow has a spell that averages fewer than 10 ticks
    Bursts may be shorter than shown, so raise ticks-per-frame to 10 or more
    """
}
