// Runs the example in README.md.
import server/scenarios
import ../clients { exchange, hear, without_times }
import ../main

with scenarios

const readme: [u8] = embed "../../README.md"

// Returns the indented blocks that follow the one that starts the server.
fn transcripts() -> List<List<Text>> {
  section = readme.utf8_lossy().cut_text("## The protocol").0
  blocks = section.split_text("\n\n").filter(block => block.starts_with("    "))
  blocks[1..].map(block => block.lines().map(line => copy line.trim()))
}

test "the example runs as it's shown, apart from the times that come from the clock" {
  tokens = "TOKENS=bank:example-token-for-the-bank,eastside:example-token-for-eastside"
  expect readme.contains("export {tokens}\n")
  scenarios.run(main.main, settings: [tokens, "--listen", "127.0.0.1:8090"], () => {
    terminals = ["first", "second", "first"]
    expect transcripts().size == terminals.size
    for i, shown in transcripts() {
      var seen = without_times(hear(terminals[i]))
      for line in shown {
        request = line.strip_prefix("> ") else continue
        seen.push(line)
        seen.append(without_times(exchange(terminals[i], "{request}\n")))
      }

      expect seen == without_times(shown.join("\n"))
    }
  })
}
