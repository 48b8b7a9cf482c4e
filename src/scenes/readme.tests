// Runs README.md's example, so that it stays true.
import server/scenarios
import ./harness { send, with_settings }

with scenarios

const readme: Str = embed "../../README.md"

fn indented_lines_under(heading: Str) -> List<Str> {
  (_, rest) = readme.cut_text("\n## {heading}\n")
  (section, _) = (rest else panic("README.md has this heading")).cut_text("\n## ")
  section.lines().filter_map(line => line.strip_prefix("    "))
}

test "README.md's example runs as shown" {
  tokens = indented_lines_under("Running it").filter_map(line => line.strip_prefix("export "))
  shown = indented_lines_under("An example")
  expect shown.has("< NOTICE 4 complete po-7")

  with_settings(tokens[0], tokens[1], () => {
    var connection = "", transcript = List<Text>()
    for request in shown.filter(line => not line.starts_with("< ")) {
      if request.starts_with("HELLO") { connection = request }
      transcript.push(request)
      for reply in send(connection, request).lines() { transcript.push("< {reply}") }
    }

    expect transcript.join("\n") == shown.join("\n")
  })
}
