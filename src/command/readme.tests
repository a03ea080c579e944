// The examples in README.md.
import server/scenarios { run_command }
import ../main { with_files }

const readme: Str = embed "../../README.md"
const examples = embed "../../examples/"

fn is_prose(line: Str) -> Bool { not (line.is_empty() or line.starts_with("    ")) }

test "each of README.md's examples prints what it shows, when they're run in order" with scenarios {
  sessions = readme.split_text("\n    $ tmp/main ").list()[1..]
  expect sessions.size == readme.count("$ tmp/main") > 0

  // The build leaves the program in tmp/.
  with_files([("tmp/main", [])], () => {
    for (name, contents) in examples { scenarios.write_file("examples/{name}", contents) }
    for session in sessions {
      lines = session.lines()
      end = 1 + (lines[1..].find_where(is_prose) else lines.size - 1)
      output = lines[1..end].map(line => line.trim_prefix("    ")).join("\n").trim_end()
      result = run_command(lines[0])
      expect result.stdout == "{output}\n" and result.stderr == ""
    }
  })
}
