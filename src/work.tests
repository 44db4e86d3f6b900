import ./rig_file { read_rig, write_rig }
import ./summary { work_line }
import ./venue_file { read_venue }

const chapel = """
  units: feet
  stage: width 30, depth 20
  bar Front: from -10 -10, to 10 -10, height 20, positions 2
  lamp Par: beam 20, watts 500, count 2
  lamp Pin: beam 5, watts 50
  circuit A: watts 1000
  circuit B: watts 1000
  spot Pulpit: at 0 0

  """

// A Par on the left, which wants a pan of 45° and a tilt of 45.716°.
fn one_light() -> Plot {
  var plot = Plot(read_venue(chapel))
  expect plot.hang(Fixture { position: 0, lamp: 0, lamp_number: 1, role: :light(0, :left, 0) })
  plot
}

fn work_to(plot: Plot, rig: Str) -> Work { Work(read_rig(rig, plot.venue), plot) }

fn work_from(rig: Str) -> Work { work_to(one_light(), rig) }

const par = "hung Par: bar Front, position 1"

test "a lamp of the right kind stays, and gets only what it needs" {
  expect work_from("{par}, circuit A, pan 45, tilt 45.72").jobs(0) == [:leave]
  expect work_from("{par}, circuit A").jobs(0) == [:re_aim]
  expect work_from("{par}{each("", ", circuit B")}, pan 45, tilt 45.72").jobs(0) == [:replug]
  expect work_from("{par}, circuit B, pan -45, tilt 45.72").jobs(0) == [:re_aim, :replug]
}

test "a lamp of the wrong kind is taken down, and a move is a take-down and a hang" {
  expect work_from("hung Pin: bar Front, position 1, circuit A, pan 45, tilt 45.72").jobs(0)
    == [:take_down, :hang]
  moved = work_from("hung Par: bar Front, position 2")
  expect moved.jobs(0) == [:hang] and moved.jobs(1) == [:take_down]
  expect work_from("").jobs(1) == []
}

test "a lamp that's within 0.01° both ways is left, and keeps its own angles" {
  (pan, is_pan_near) = each(("44.98", false), ("44.99", true), ("45.01", true), ("45.02", false))
  (tilt, is_tilt_near) = each(("45.70", false), ("45.71", true), ("45.72", true), ("45.73", false))
  line = "{par}, circuit A, pan {pan}, tilt {tilt}\n"
  work = work_from(line)
  saved = write_rig(read_venue(chapel), work.after)
  if is_pan_near and is_tilt_near {
    expect work.jobs(0) == [:leave] and saved == line
  } else {
    expect work.jobs(0) == [:re_aim] and saved == "{par}, circuit A, pan 45.00, tilt 45.72\n"
  }
}

test "bolts are saved again, and an idle lamp keeps its aim but is unplugged" {
  var plot = one_light()
  angles = Angles { pan: 100, tilt: 200 }
  expect plot.hang(Fixture { position: 1, lamp: 1, lamp_number: 1, role: :idle(angles) })

  pin = "hung Pin: bar Front, position 2"
  work = work_to(plot, "{par}, bolted\n{pin}, circuit A, pan 1, tilt 2, bolted")
  expect write_rig(plot.venue, work.after)
    == "{par}, circuit A, pan 45.00, tilt 45.72, bolted\n{pin}, pan 1.00, tilt 2.00, bolted\n"
  expect work_line(work)
    == "Work: 0 to take down, 0 to hang, 1 to re-aim, 2 to replug, 0 to leave.\n"
  expect work_to(plot, "{pin}, pan 1, tilt 2, bolted").jobs(1) == [:leave]
}

test "a lamp that's within 0.01° is still re-aimed if its beam would touch a screen" {
  // The beam's top edge is 35° down, and the screen ends 34.992° down.
  var plot = Plot(read_venue("""
    units: feet
    stage: width 40, depth 20
    bar Front: from -10 5, to -10 5, height 15, positions 1
    lamp Par: beam 20, watts 500
    circuit A: watts 500
    screen Near: from 8 0, to 8 10, bottom 2.4, top 9
    spot Pulpit: at 0 5, face 5
    """))
  expect plot.hang(Fixture { position: 0, lamp: 0, lamp_number: 1, role: :light(0, :left, 0) })
  expect work_to(plot, "{par}, circuit A, pan 90, tilt {each("45", "45.01")}").jobs(0) == [:leave]
  expect work_to(plot, "{par}, circuit A, pan 90, tilt 44.99").jobs(0) == [:re_aim]
}
