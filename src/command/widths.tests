// max_width and --truck-width.
import server/scenarios { run_command }
import ./harness { refused, town_with_obstacles, usual_arguments, with_streets }

test "a truck that just fits goes through" with scenarios {
  with_streets(town_with_obstacles, () => {
    result = run_command("town.csv --station cuartel --truck-width 2,4")
    expect result.stdout.contains("Inspects 3 of 4 listed streets.")
  })
}

test "a width of 99.99 m is accepted" with scenarios {
  with_streets("Prat,Cuartel,Plaza,120,no,99.99,yes,E", () => {
    result = run_command("town.csv --station Cuartel --truck-width 99,99")
    expect result.stdout.contains("Inspects 1 of 1 listed street.")
  })
}

test "a width of 100 m or more is refused, as an unreadable one is" with scenarios {
  width = each("220", "100")
  with_streets(
    "Prat,Cuartel,Plaza,120,no,,yes,E\nPasaje Sur,Plaza,Caleta,60,no,{width},yes,S",
    () => {
      expect run_command(usual_arguments)
        == refused("town.csv: line 3: max_width must be blank, or meters such as 2.45")
      expect run_command("town.csv --station Cuartel --truck-width {width}")
        == refused("--truck-width must be meters, such as 2.45")
    },
  )
}
