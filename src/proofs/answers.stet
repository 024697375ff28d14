// Shows that the answers without a grain lie between those that round up and down.
part of answers

proof fn grain_is_safe(all: Answers, given: Description) {
  spec camera = all.planned.camera

  require conversion.is_plan_for(all.planned, given),
    all.as_planned.are_for(camera, all.planned, given)
  require are_rounded_down_for(all.rounded_down, all.planned, given)

  claim all.never_lasts_more_often()
  claim all.has_ranges_for(given)

  prove every scene in camera.scenes {
    every card in camera.cards {
      every frames in 1..=max_number {
        is_no_likelier(
          Trial { scene, card, buffer: camera.buffer, rounding: camera.rounding },
          frames,
        )
      }
    }
  } by {
    spec trial = Trial { scene, card, buffer: camera.buffer, rounding: camera.rounding }
    milder_bursts.lasts_no_more_often(trial, Trial { ..trial, rounding: :exact }, frames)
  }

  spec unrounded = Camera { ..camera, rounding: :exact }
  if camera.rounding is :up(grain) and all.rounded_down is some(down) {
    prove every exact: Findings {
      if exact.are_for(unrounded, all.planned, given) {
        all.as_planned.are_no_better_than(exact) and exact.are_no_better_than(down)
      }
    } by {
      harsher_is_no_better(all.as_planned, exact, camera, :exact, all.planned, given)
      harsher_is_no_better(exact, down, unrounded, :down(grain), all.planned, given)
    }
  }
}

proof fn harsher_is_no_better(
  harsh: Findings,
  mild: Findings,
  camera: Camera,
  rounding: Rounding,
  planned: Plan,
  given: Description,
) {
  spec milder = Camera { ..camera, rounding }
  spec (buffer, confidence) = (camera.buffer, given.confidence)

  require milder_bursts.is_as_harsh(camera.rounding, rounding)
  require harsh.are_for(camera, planned, given), mild.are_for(milder, planned, given)

  claim harsh.are_no_better_than(mild)

  // Whatever the harsher burst reaches, with whatever memory, the milder one reaches too.
  spec enough = buffer + harsh.extra_steps * planned.memory_step
  milder_bursts.milder_advertises_too(
    camera, buffer, rounding, buffer, harsh.rating.count, confidence,
  )
  milder_bursts.milder_advertises_too(camera, enough, rounding, enough, given.target, confidence)
  no_less(
    harsh.extra_megabytes,
    mild.extra_megabytes,
    harsh.extra_steps * planned.memory_step,
    mild.extra_steps * planned.memory_step,
    planned.per_megabyte.value(),
  )
  prove every s, scene in camera.scenes {
    every c, card in camera.cards {
      harsh.rating.outlooks[s][c].count <= mild.rating.outlooks[s][c].count
    }
  } by {
    milder_bursts.milder_meets_too(
      Trial { scene, card, buffer, rounding: camera.rounding },
      Trial { scene, card, buffer, rounding },
      harsh.rating.outlooks[s][c].count,
      confidence,
    )
  }
}

proof fn no_less(more: Fraction, less: Fraction, more_units: Int, less_units: Int, unit: Int) {
  require more.equals(more_units, unit), less.equals(less_units, unit), more_units >= less_units
  claim more.top() * less.bottom() >= less.top() * more.bottom()
}
