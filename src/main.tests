// The tests in commands/ use these to run the real main on a simulated machine.
import server/scenarios { CommandResult }

pub const countdown = """
        li   r1, 3
  again: out  r1
        addi r1, r1, -1
        bne  r1, r0, again
        halt
  """

pub fn with_tool(scene: fn()) {
  scenarios.run(main, autostart: false, files: [("countdown.asm", countdown)], scene)
}

pub fn failure(exit_code: u8, message: Str) -> CommandResult {
  CommandResult { exit_code, stderr: "tracecache: {message}\n" }
}
