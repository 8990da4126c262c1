// The built server refuses to start with a setting that's empty. A scene can't set one so.
import exec
import settings

fn main() {
  expect_no_start_if_empty("LIGHTPATH_QUOTA")
  expect_no_start_if_empty("SIGN_UP")
}

fn expect_no_start_if_empty(name: Setting) {
  program = settings.program("PROGRAM") else panic("PROGRAM isn't set")
  options = exec.Start {
    settings: [exec.EnvVar { name, value: "" }],
    overrides: exec.any_environment(),
  }

  ended = exec.run(program, options, timeout: 30s)
  if ended.status is not :exited(2) or not ended.error.contains(name) {
    panic("an empty {name} wasn't refused")
  }
}
