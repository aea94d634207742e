// What the game says of its command line. restarts.tests covers where --logbook keeps the season.
import server/scenarios { run_command }
import ./helpers/machine { on_machine }

test "--help names the one option" with scenarios {
  on_machine(() => {
    help = run_command("--help")
    expect help.exit_code == 0 and help.stdout.contains("--logbook FILE")
  })
}

test "a wrong command line is refused, with the reason" with scenarios {
  on_machine(() => {
    (arguments, reason) =
      each(("--nope", "unknown option --nope"), ("--logbook", "--logbook needs a value"))
    refusal = run_command(arguments)
    expect refusal.exit_code == 2 and refusal.stderr.contains(reason)
  })
}
