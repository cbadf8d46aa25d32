// A short way for a test to give all that `run` prints, which is then compared exactly. The wording
// is written out here, and not taken from report.stet, so that a slip there can't change both.
import server/scenarios { CommandResult, run_command }
import ./main { with_tool }

// Each default is what a run prints when it has nothing else to say.
pub data Transcript {
  options: Text = "",
  heading: Text = "4 replicas, 0 corrupt, quorum 3, seed 1",
  steps: Text,  // each line of the script after "> ", with what it led to
  accepted: List<Text> = [],
  refused: List<Text> = [],
  accused: List<Text>? = none,  // The section is left out if the script has no investigation.
  surfaced: List<Text> = [],
  waiting: List<Text> = [],
  sent: Int,  // how many messages, of which none is lost or repeated
  verdict: Text = "Every rule held.",
  exit_code: Int = 0,
}

// Plays the transcript's own script, and expects just that transcript.
pub fn expect_transcript(expected: Transcript) {
  with_tool(() => {
    expect run_command("run - {expected.options}", input: expected.script()) == expected.result()
  })
}

pub fn Transcript.script(self) -> Text {
  @steps.lines().filter_map(line => "{try line.strip_prefix("> ")}\n").join("")
}

pub fn Transcript.result(self) -> CommandResult {
  var stdout = "{@heading}\n\n{@steps}\n\n"
  stdout += section("Accepted versions", @accepted)
  stdout += section("Refused tricks", @refused)
  if @accused is some(accused) { stdout += section("Accused branches", accused) }
  stdout += section("Writes that surfaced after a removal", @surfaced)
  for line in @waiting { stdout += "{line}\n" }
  stdout += "Messages: {@sent} sent, 0 lost, 0 repeated.\n{@verdict}\n"
  CommandResult { exit_code: @exit_code, stdout }
}

fn section(title: Str, items: [Text]) -> Text {
  if items.is_empty() { return "{title}:\n  none\n" }
  "{title}:\n" + items.map(item => "  {item}\n").join("")
}
