// The command lines that are accepted, and those that exit with 2.
import server/scenarios { read_file, run_command, write_file }
import ./main { header, rack_header, rack_options, shear_options, shop_options, with_tool }

test "a wrong command line, or a file that can't be read, exits with 2" with scenarios {
  with_tool(() => {
    for arguments in [
      "{shear_options} week.csv",
      "{shear_options} --sheet 2000 week.csv",
      "{shop_options} --sheet 2500x1250 week.csv",
      "--blade 0 --hold 40 --sheet 2000x1000 week.csv",
      "--blade 1250 --sheet 2000x1000 week.csv",
      "{shop_options} missing.csv",
      "{shop_options} --by-gauge=true week.csv",
    ] {
      result = run_command(arguments)
      expect result.exit_code == 2 and result.stdout == ""
    }
  })
}

test "--next-rack and --keep go together" with scenarios {
  with_tool(() => {
    options = each("--next-rack next.csv", "--keep 200x200", "--next-rack next.csv --keep 200")
    result = run_command("{shop_options} {options} week.csv")
    expect result.exit_code == 2 and result.stdout == "" and read_file("next.csv") is none
  })
}

test "--keep by itself asks for --next-rack" with scenarios {
  with_tool(() => {
    result = run_command("{shop_options} --keep 200x200", input: header + "Pad,1,1200,1000,3\n")
    expect result.exit_code == 2 and result.stdout == "" and result.stderr.contains("--next-rack")
  })
}

test "a second --blade, --hold, --rack, --keep or --next-rack is refused" with scenarios {
  with_tool(() => {
    offcuts = rack_header + "5,900,900,3\n"
    write_file("next.csv", offcuts)
    (option, same, other) = each(
      ("--blade", "1250", "2000"),
      ("--hold", "40", "4"),
      ("--rack", "empty_rack.csv", "next.csv"),
      ("--keep", "200x200", "1x1"),
      ("--next-rack", "next.csv", "other.csv"),
    )
    again = "{option}{each(" ", "=")}{each(same, other)}"
    once = "{rack_options} --keep 200x200 week.csv"
    result = run_command(each("{again} {once}", "{once} {again}"))
    expect result.exit_code == 2 and result.stdout == ""
    expect result.stderr.contains("{option} was given twice")
    expect read_file("next.csv") == offcuts and read_file("other.csv") is none
  })
}

test "--sheet and --by-gauge may be repeated, and the help says that of no other" with scenarios {
  with_tool(() => {
    write_file("week.csv", header + "Pad,6,600,500,3\n")
    once = run_command("{shop_options} --by-gauge week.csv")
    expect once.exit_code == 0
    expect run_command("{shop_options} --by-gauge --sheet 900x900x30 --by-gauge week.csv") == once

    for line in run_command("--help").stdout.lines() {
      if line.contains("repeated") { expect line.words().first() is "--sheet" | "--by-gauge" }
    }
  })
}
