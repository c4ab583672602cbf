// Helpers for the tests that run the real main on a simulated machine.
import server/scenarios { CommandResult, read_file, run_command, write_file }
import ./main

pub fn with_files(contents: [(Str, [u8])], scene: fn()) {
  scenarios.run(main.main, autostart: false, files: contents, scene)
}

// Each release is one file. They're in shipped/2024.1, shipped/2025.1 and so on, and the edited one
// is messages/status.proto.
pub fn with_releases(shipped: [Text], edited: Str, scene: fn()) {
  with_files([("messages/status.proto", edited)], () => {
    for index, text in shipped { write_file("shipped/{2024 + index}.1/status.proto", text) }
    scene()
  })
}

// The commands for those files. The fix is of the first release.
pub const main_line = "--archive shipped messages"
pub const as_fix = "--archive shipped --fix-of shipped/2024.1 messages"

// Runs the command on one edited file, which has to become `after`.
pub fn expect_run(
  shipped: [Text],
  edited: Str,
  result: CommandResult,
  after: Str,
  command: Str = main_line,
) {
  with_releases(shipped, edited, () => {
    expect run_command(command) == result
    expect read_file("messages/status.proto") == after
  })
}

pub fn expect_refused(shipped: [Text], edited: Str, line: Int, why: Str, command: Str = main_line) {
  expect_run(shipped, edited, refused("messages/status.proto:{line}: {why}"), edited, command)
}

pub fn refused(message: Str) -> CommandResult {
  CommandResult { exit_code: 2, stderr: "field-numbers: {message}\n" }
}

// Takes the lines of a report, each from its line number on.
pub fn reported(lines: [Str]) -> CommandResult {
  CommandResult { stdout: lines.map(line => "messages/status.proto:{line}\n").join("") }
}

// Returns a file in which each | of `lines` is a line break.
pub fn proto3(lines: Str) -> Text { "syntax = \"proto3\";|{lines}|".replace("|", "\n") }

// Returns a file with a message Status, which has a speed and then these lines.
pub fn status_with(lines: Str) -> Text { proto3("|message Status \{|  uint32 speed = 1;|{lines}}") }
