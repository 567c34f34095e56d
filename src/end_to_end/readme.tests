// The example in README.md.

import server/scenarios { run_command }
import ../helpers { example_cars, example_plan }
import ../main { with_files }
import ./answers { printed }

const readme: Str = embed "../../README.md"
const prompt = "    $ out/calltimes "

test "the first example prints what README.md shows" with scenarios {
  shown = readme.split_text("\n\n").filter_map(block => block.strip_prefix(prompt))
  expect shown.size == 2
  with_files(example_plan, example_cars, () => {
    for block in shown {
      lines = block.lines()
      command = lines[0].replace("example/plan.json example/cars.csv", "plan cars")
      expect run_command(command) == printed(lines[1..].map(line => "{line.trim()}"))
    }
  })
}
