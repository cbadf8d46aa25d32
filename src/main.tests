// The commands and their options. These tests run the real main on a simulated machine, and so do
// many in tests/, which has a file for each subject.
import server/scenarios { CommandResult, run_command, write_file }

pub fn with_tool(scene: fn()) {
  scenarios.run(main, autostart: false, files: [("one.txt", "north writes physics A\n")], scene)
}

pub fn complaint(message: Str) -> CommandResult {
  CommandResult { exit_code: 2, stderr: "register: {message}\n" }
}

test "a script is played from a file or from standard input" with scenarios {
  with_tool(() => {
    from_file = run_command("run one.txt")
    expected = """
      4 replicas, 0 corrupt, quorum 3, seed 1

      > north writes physics A
        certified: physics v1/north = A
        north wrote physics v1/north = A

      Accepted versions:
        physics v1/north = A
      Refused tricks:
        none
      Writes that surfaced after a removal:
        none
      Messages: 24 sent, 0 lost, 0 repeated.
      Every rule held.

      """
    expect from_file == CommandResult { stdout: expected }
    expect run_command("run -", input: "north writes physics A") == from_file
  })
}

test "a made-up script can be played, and its seed decides the run" with scenarios {
  with_tool(() => {
    input = run_command("generate --lines 10 --replicas 7 --seed 3").stdout
    result = run_command("run - --replicas 7 --corrupt 2 --loss 20 --seed 5", input: input)
    expect result.exit_code == 0 and result.stdout.count("\n> ") == input.lines().size
    expect run_command("run - --replicas 7 --corrupt 2 --loss 20 --seed 5", input: input) == result
    expect run_command("run - --replicas 7 --corrupt 2 --loss 20 --seed 6", input: input) != result
  })
}

test "bad input is refused before anything runs" with scenarios {
  with_tool(() => {
    expect run_command("run x") == complaint("\"x\": no such file or folder")
    expect run_command("run -", input: "a reads k\nstop 9")
      == complaint("line 2: expected a replica from 1 to 4, and not `9`")
    write_file("latin1.txt", concat(["a writes k ", [0xe9]]))
    expect run_command("run latin1.txt") == complaint("the script isn't UTF-8")
    for options in ["--replicas 0", "--corrupt 3", "--loss 100", "--repeats 100", "--seed -1"] {
      result = run_command("run one.txt {options}")
      expect result.exit_code == 2 and result.stdout == ""
    }
  })
}

test "both commands take 1 to 1,000 replicas, and their help says so" with scenarios {
  with_tool(() => {
    command = each("run -", "generate")
    for replicas in [1001, 40_000, 0] {
      expect run_command("{command} --replicas {replicas}", input: "stop 1")
        == complaint("--replicas must be 1 to 1000 (see --help)")
    }

    for replicas in [1, 1000] {
      expect run_command("{command} --replicas {replicas}", input: "stop 1").exit_code == 0
    }

    expect run_command("{command} --help").stdout.contains("(1 to 1000)")
  })
}
