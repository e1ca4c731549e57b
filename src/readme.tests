import ./player { Player }

const readme: [u8] = embed "../README.md"

test "README.md's example runs as shown, from new to a report" {
  text = readme.utf8_lossy()
  example = text.cut_text("```text\n").1?.cut_text("```").0 else panic("there's an example")
  var player = Player.new(), transcript = ""
  for line in example.lines().filter_map(line => line.strip_prefix("> ")) {
    transcript.add("> {line}\n{player.say(line)}")
  }

  expect transcript == example
  expect example.starts_with("> new ") and example.contains("\nGame over on day ")
}
