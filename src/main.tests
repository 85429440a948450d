// These tests run the real main on a simulated machine.
import server/scenarios { CommandResult, run_command }

fn with_tool(scene: fn()) {
  files: List<(Str, [u8])> = [
    ("tiny", "letters a k\nstart Root\nclass Root -> end\n  ka be\n"),
    ("bad", "letters a k\nstart Root\nclass Root -> end\n  ki be\n"),
  ]
  scenarios.run(main, autostart: false, files: files, scene)
}

test "check sums up a good grammar" with scenarios {
  with_tool(() => {
    expect run_command("check tiny")
      == CommandResult { stdout: "2 letters, 1 root or suffix, 0 rules\n" }
  })
}

test "a grammar that can't be used gives exit code 2" with scenarios {
  with_tool(() => {
    expect run_command("check bad") == CommandResult {
      exit_code: 2,
      stderr: "simi: bad:4: in `ki`, no declared letter begins `i`\n",
    }

    expect run_command("check missing")
      == CommandResult { exit_code: 2, stderr: "simi: missing: no such file or folder\n" }
    expect run_command("check").exit_code == 2
  })
}
