// The tests of the command line. Those of what the commands answer are in end_to_end/, by subject.
// They all run the real main on a simulated machine.

import server/scenarios { CommandResult, run_command }
import ./end_to_end/answers { refused }
import ./helpers { example_cars, example_plan, trucks_cars, trucks_plan }

// Runs the scene on a machine that has the files "plan" and "cars". Call this just once in a test,
// since `stet test --thorough` only damages the input of a test's first scene.
pub fn with_files(plan_file: [u8], cars_file: [u8], scene: fn()) {
  files: [(Str, [u8])] = [("plan", plan_file), ("cars", cars_file)]
  scenarios.run(main, autostart: false, files: files, scene)
}

test "changes needs a stoppage that makes sense" with scenarios {
  with_files(example_plan, example_cars, () => {
    expect run_command("changes plan cars") == CommandResult {
      exit_code: 2,
      stderr: "calltimes: changes needs --stop FROM TO (see --help)\n",
    }

    expect run_command("changes plan cars --stop 2027-01-11T14:01 2027-01-11T14:01")
      == refused("--stop: has to end after it begins")
    expect run_command("changes plan cars --stop 14:01 14:21")
      == refused(`--stop: "14:01" isn't a date and time such as 2027-01-11 06:00`)
  })
}

test "a stoppage in October's repeated hour needs an offset" with scenarios {
  with_files(example_plan, example_cars, () => {
    advice = "add +02:00 for the first time or +01:00 for the second"
    expect run_command("racks plan cars --stop 2027-10-31T02:30 2027-10-31T04:00")
      == refused("--stop: \"2027-10-31T02:30\" happens twice, so {advice}")
  })
}

test "--trucks needs a stoppage, and goes with no other command" with scenarios {
  with_files(trucks_plan, trucks_cars, () => {
    stop = "--stop 2027-01-11T10:25 2027-01-11T12:25"
    other = each("arrivals", "racks", "trucks", "loads")
    wrong = run_command(each("changes plan cars --trucks", "{other} plan cars --trucks {stop}"))
    expect wrong.exit_code == 2 and wrong.stdout == ""
  })
}
