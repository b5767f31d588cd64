// These tests run the real main on a simulated machine. This file has the command's input and
// output, and command/ has a file for each other subject.
import server/scenarios { CommandResult, run_command, start_command, write_file }
import ./command/helpers/answers { bad_input }
import ./command/helpers/days { run_changed }
import ./samples { round_trip_file }

pub fn with_tool(scene: fn()) {
  scenarios.run(main, autostart: false, files: [("trip.day", round_trip_file)], scene)
}

test "a workable day gets its card, from a file or from standard input" with scenarios {
  with_tool(() => {
    card = run_command("trip.day").stdout
    expect card.starts_with("BRIDGE CARD\n")
    expect card.ends_with("Charging 80.0 kWh for 80.00 kr\n")
    expect run_command("-", input: round_trip_file) == CommandResult { stdout: card }
  })
}

test "input that can't be read exits with 2" with scenarios {
  with_tool(() => {
    expect run_command("x") == bad_input(`"x": no such file or folder`)
    expect run_changed("3 nm", "3 km") == bad_input(`line 10: expected "nm", but found "km"`)
    expect run_command("-", input: "")
      == bad_input(`the day needs a battery, as in "battery 1000 kWh"`)
    write_file("latin.day", [u8(0xd8), 'y'])
    expect run_command("latin.day") == bad_input("the day file has to be saved as UTF-8")
  })
}

test "a card that can't be written exits with 3" with scenarios {
  with_tool(() => {
    process = start_command("trip.day")
    process.close_output()
    expect process.wait_for_exit(1m) == 3
  })
}
