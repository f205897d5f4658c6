// Helpers for the tests in this folder, which run the real main on a simulated machine.
import server/scenarios { CommandResult, run_command, write_file }
import ../main

const kernel = """
  routine sys_read calls vfs_read
  routine vfs_read calls nfs_wait pipe_wait
    run 4us
  """

const patch = """
  replace vfs_read calls check_bounds
    call check_bounds
    run 6us
  """

pub const reader = """
  task cron
    sleep forever
  task backup
    call sys_read
      call vfs_read
        call nfs_wait
          block 90s
  """

pub fn with_tool(scene: fn()) {
  scenarios.run(main.main, autostart: false, files: [("kernel", kernel), ("patch", patch)], scene)
}

// Inside `with_tool`, rehearses the patch above with these tasks.
pub fn rehearse(tasks: Str, options: Str = "") -> CommandResult {
  write_file("tasks", tasks)
  run_command("kernel patch tasks {options}".trim())
}

// Runs the command on a whole scenario, which is in the file s.txt.
pub fn run_scenario(scenario: Str, options: Str = "") -> CommandResult {
  var outcome: CommandResult? = none
  scenarios.run(main.main, autostart: false, () => {
    write_file("s.txt", scenario)
    outcome = run_command("s.txt {options}".trim())
  })

  outcome else panic("the scene runs to its end")
}

pub fn refusal(message: Str) -> CommandResult {
  CommandResult { exit_code: 2, stderr: "rehearse: {message}\n" }
}
