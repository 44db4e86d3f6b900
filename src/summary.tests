import ./rig { bare_rig }
import ./samples
import ./search { plan, rehang }

test "the Christmas example prints what README.md shows" {
  expect summary(plan(samples.christmas())) == """
    7 of 8 spots lit from both sides, with 14 lamps.
    Angel: No light from either side: every beam that covers it would hit Right screen.
    Circuit A: 450 of 1800 W
    Circuit B: 1150 of 1800 W
    Circuit C: 1875 of 2400 W
    Circuit D: 1725 of 2400 W
    Circuit E: 1150 of 1200 W

    """
}

test "the rehang for Easter takes the work that README.md shows" {
  christmas = samples.christmas()
  rig = Work(bare_rig(christmas), plan(christmas)).after
  expect work_line(Work(rig, rehang(samples.easter(), rig)))
    == "Work: 1 to take down, 1 to hang, 5 to re-aim, 0 to replug, 8 to leave.\n"
}
