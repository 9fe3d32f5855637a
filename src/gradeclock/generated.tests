// Runs the command on the policies and trips that trips.tests makes up.
import gradeclock/policy { Points }
import server/scenarios { run_command }
import ./scenes {
  files, with_demo, without_padding, write_handling, write_policy, write_temperatures,
}
import ./trips { Trip, any_trip }

fn with_trip(trip: Trip, scene: fn()) {
  with_demo(() => {
    write_policy(trip.policy)
    write_handling(trip.handling)
    write_temperatures(trip.temperatures)
    scene()
  })
}

test "any policy and trip give the model's reports" (seed: u32, is_inspected: Bool) with scenarios {
  trip = any_trip(seed, rows: 50, is_inspected)
  with_trip(trip, () => {
    for checkpoint in trip.checkpoints {
      ran = run_command("{files} --all --at {checkpoint.time}")
      rows = checkpoint.rows_left_out.with_noun("row", "rows")
      note = "gradeclock: left out {rows} dated after {trips.timestamp(checkpoint.ms)}\n"
      expect ran.stderr == (if checkpoint.rows_left_out > 0 { note } else { "" }) + checkpoint.notes
      expect without_padding(ran.stdout) == checkpoint.report
      expect ran.exit_code == 0
    }
  })
}

test "any policy and trip give the model's histories" (seed: u32, is_inspected: Bool)
    with scenarios {
  trip = any_trip(seed, rows: 50, is_inspected)
  with_trip(trip, () => {
    for checkpoint in trip.checkpoints {
      for inquiry in checkpoint.inquiries {
        ran = run_command("{files} --at {checkpoint.time} {inquiry.options}")
        expect without_padding(ran.stdout) == inquiry.history
        expect ran.exit_code == 0
      }
    }
  })
}

data Printed { grades_lost: Int, spent: Points }

// A generated policy's grades are G0, G1 and so on, and any other is "below grade".
fn lots_in(printed: Str) -> Map<Text, Printed> {
  var lots = Map<Text, Printed>()
  for line in printed.replace("below grade", "G99").lines() {
    [lot, _, _, _, grade, spent, _, _, _, _, _] = line.words().list() else continue
    lots[lot] = Printed {
      grades_lost: grade.trim_prefix("G").to_int() else panic("that isn't a grade"),
      spent: Points.read(spent) else panic("that isn't a number"),
    }
  }

  lots
}

// This doesn't ask the model, so it would notice a rule that the model and the code both get wrong.
test "on the same files, a later report is never better" (seed: u32, is_inspected: Bool)
    with scenarios {
  trip = any_trip(seed, rows: 50, is_inspected)
  times = trip.checkpoints.flat_map(each => [each.ms, each.ms + 1, each.ms + 60_000]).sorted()
  with_trip(trip, () => {
    var earlier = Map<Text, Printed>()
    for ms in times {
      ran = run_command("{files} --all --at {trips.timestamp(ms)}")
      expect ran.exit_code == 0
      later = lots_in(ran.stdout)
      for lot, was in earlier {
        expect later[lot].spent >= was.spent and later[lot].grades_lost >= was.grades_lost
      }

      earlier = later
    }

    expect not earlier.is_empty()
  })
}
