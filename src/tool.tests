// Helpers for tests that run the real main on a simulated machine.
import server/scenarios
import ./main

// Each file is a name and its contents. The scene calls `run_command`.
pub fn with_tool(files: [(Str, [u8])], scene: fn()) {
  scenarios.run(main.main, autostart: false, files: files, scene)
}

// The output that has these lines.
pub fn lines(all: [Str]) -> Text { all.join("\n") + "\n" }
