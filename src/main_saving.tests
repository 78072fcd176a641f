// Saving the next rack.
import file_details
import server/scenarios { CommandResult, check_all_or_nothing, read_file, run_command, write_file }
import ./main { header, rack_header, rack_options, shop_options, with_tool }

const first_try = rack_header + "1,900,900,6\n"

// The files that it may replace.

test "an empty file is replaced, with or without --rack" with scenarios {
  with_tool(() => {
    write_file("next.csv", "")
    write_file("rack.csv", rack_header)
    options = "{each("", "--rack rack.csv")} --keep 200x200 --next-rack next.csv"
    expect run_command("{shop_options} {options} week.csv").exit_code == 0
    expect read_file("next.csv") == rack_header + "1,1950,1000,6\n"
  })
}

test "a corrected week replaces the next rack from the first try" with scenarios {
  with_tool(() => {
    write_file("rack.csv", rack_header + "1,400,100,6\n")
    command = "{shop_options} --rack rack.csv --keep 200x200 --next-rack next.csv"
    expect run_command(command, input: header + each("", "Pad,1,500,1000,3\n")).exit_code == 0
    expect run_command(command, input: header + "Pad,1,1200,1000,3\n").exit_code == 0
    expect read_file("next.csv") == rack_header + "1,1000,800,3\n1,400,100,6\n"
  })
}

// What may already have the next rack's name. Only its header makes a file a rack.
table Occupant     | is_rack: Bool | contents: List<u8> {
  rack             | true          | concat([rack_header, "1,900,900,6\n"])
  bare_header      | true          | concat([rack_header.trim()])
  spreadsheet_rack | true          | concat(["\u{feff},,\r\nShelf, Width ,\"Length\",THICKNESS,Pieces\r\n"])
  broken_rows      | true          | concat([rack_header, "2147483648,90,45,3\n1,\"", [0xf6]])
  week             | false         | concat([header, "Lap,2,200,100,3\n"])
  week_with_pieces | false         | concat(["pieces,", header, "4,Lap,2,200,100,3\n"])
  list             | false         | concat(["3 mm, sheet 1 of 1\n"])
  blank_line       | false         | concat(["\n"])
  picture          | false         | concat([[0x89], "PNG\r\n"])
  late_header      | false         | concat(["Offcuts\n", rack_header])
  missing_column   | false         | concat(["pieces,length,width\n"])
  repeated_column  | false         | concat(["Pieces,", rack_header])
  broken_header    | false         | concat([rack_header.trim(), ",\"shelf\n"])
  latin_header     | false         | concat([rack_header.trim(), ",Gr", [0xf6], "sse\n"])
}

test "a file that isn't empty is replaced just if it's a rack and --rack is given" with scenarios {
  with_tool(() => {
    occupant = each(Occupant.all)
    rack_option = each("", "--rack rack.csv")
    write_file("next.csv", occupant.contents)
    write_file("rack.csv", rack_header + "1,400,100,3\n")
    result = run_command(
      "{shop_options} {rack_option} --keep 200x200 --next-rack next.csv {each("", "week.csv")}",
      input: header,
    )
    if occupant.is_rack and not rack_option.is_empty() {
      expect result.exit_code == 0
      expect read_file("next.csv") is some(next) and next.starts_with(rack_header + "1,400,100,3\n")
    } else {
      expect result.exit_code == 2 and result.stdout == "" and result.stderr.contains("a new name")
      expect scenarios.read_file_bytes("next.csv") == occupant.contents
    }
  })
}

// The files that it leaves alone.

test "the next rack can't replace the rack or the week" with scenarios {
  with_tool(() => {
    write_file("rack.csv", rack_header + "1,400,100,3\n")
    write_file("week.csv", header + "Lap,2,200,100,3\n")
    (file, input) = each(("./rack.csv", "the rack"), ("week.csv", "the week"))
    expect run_command("{shop_options} --rack rack.csv --keep 200x200 --next-rack {file} week.csv")
      == CommandResult {
        exit_code: 2,
        stderr: "plates: --next-rack would overwrite {input}. Give --next-rack a new name\n",
      }

    expect read_file("rack.csv") == rack_header + "1,400,100,3\n"
    expect read_file("week.csv") == header + "Lap,2,200,100,3\n"
  })
}

test "forgetting --rack doesn't lose the rack" with scenarios {
  with_tool(() => {
    write_file("rack.csv", rack_header + "1,400,100,3\n")
    result = run_command("{shop_options} --keep 200x200 --next-rack rack.csv week.csv")
    expect result.exit_code == 2 and result.stdout == "" and result.stderr.contains("no --rack")
    expect read_file("rack.csv") == rack_header + "1,400,100,3\n"
  })
}

test "a week that's piped in isn't replaced" with scenarios {
  with_tool(() => {
    week = header + "Lap,2,200,100,3\n"
    write_file("week.csv", week)
    write_file("rack.csv", rack_header + "1,400,100,3\n")
    result =
      run_command("{shop_options} --rack rack.csv --keep 200x200 --next-rack week.csv", input: week)
    expect result.exit_code == 2 and result.stdout == "" and result.stderr.contains("isn't a rack")
    expect read_file("week.csv") == week
  })
}

test "a file with both a week's and a rack's columns isn't replaced" with scenarios {
  with_tool(() => {
    both = "pieces,{header}4,Lap,2,200,100,3\n"
    write_file("both.csv", both)
    write_file("rack.csv", rack_header + "1,400,100,3\n")
    result = run_command(
      "{shop_options} --rack rack.csv --keep 200x200 --next-rack both.csv",
      input: header + "Lap,2,200,100,3\n",
    )
    expect result.exit_code == 2 and result.stdout == "" and result.stderr.contains("overwrite")
    expect read_file("both.csv") == both
  })
}

test "a file that can't be read isn't taken for a rack" with scenarios {
  with_tool(() => {
    write_file("next.csv", first_try)
    scenarios.main_host().run_function(() => file_details.chmod("next.csv", 0o200))
    result = run_command("{rack_options} --keep 200x200 week.csv")
    expect result.exit_code == 2 and result.stdout == "" and result.stderr.contains("can't read")
    expect read_file("next.csv") == first_try
  })
}

test "the rack isn't replaced through a link that's made while the week is awaited" with scenarios {
  with_tool(() => {
    write_file("rack.csv", rack_header + "1,400,100,3\n")
    tool =
      scenarios.start_command("{shop_options} --rack rack.csv --keep 200x200 --next-rack next.csv")
    expect tool.wait_for_exit(1s) is none
    scenarios.main_host().run_function(() => file_details.make_symlink("rack.csv", "next.csv"))
    tool.type_text(header + "Lap,2,200,100,3\n")
    tool.close_input()

    expect tool.wait_for_exit(1m) == 3 and tool.stdout().contains("Total")
    expect tool.stderr().contains("wasn't saved: --next-rack would overwrite the rack")
    expect read_file("rack.csv") == rack_header + "1,400,100,3\n"
  })
}

// Runs that fail.

test "a week that's refused leaves the next rack as it was" with scenarios {
  with_tool(() => {
    write_file("next.csv", first_try)
    week = header + each("Tab,1,30,30,6\n", "Tab,one,90,90,6\n")
    result = run_command("{rack_options} --keep 200x200", input: week)
    expect result.exit_code == 1 and read_file("next.csv") == first_try
  })
}

test "the list is printed even if the next rack's folder is missing" with scenarios {
  with_tool(() => {
    result = run_command(
      "{shop_options} --keep 200x200 --next-rack missing/next.csv",
      input: header + "Pad,1,1200,1000,3\n",
    )
    expect result.exit_code == 3 and result.stderr.contains("the next rack wasn't saved")
    expect result.stdout == """
      3 mm, sheet 1 of 1
      Cut  Piece              Gauge  Across  Drops                   Held
        1  sheet 2000 x 1000   1200    1000  1a 1200 x 1000 for Pad  1b 800 x 1000 to rack

      Sheets used, before (uniform strips) and now
      Thickness  Sheet        Before  Now  Saved  Plates mm2  Leftovers mm2  Sheets mm2
      3 mm       2000 x 1000       1    1      0   1,200,000        800,000   2,000,000
      Total                        1    1      0   1,200,000        800,000   2,000,000

      """
  })
}

test "a crash or a failing disk leaves the old next rack or the whole new one" with scenarios {
  with_tool(() => {
    write_file("next.csv", rack_header + "1,400,100,3\n")
    check_all_or_nothing("{rack_options} --keep 200x200 week.csv")
  })
}

test "whichever step fails, the next rack is saved, or else left as it was" with scenarios {
  with_tool(() => {
    if each(true, false) { write_file("next.csv", first_try) }
    previous = read_file("next.csv")
    scenarios.main_host().edit_disk(disk => disk.failing_changes = [each(0..10)])
    result = run_command("{rack_options} --keep 200x200 week.csv")
    if result.exit_code == 0 {
      expect read_file("next.csv") == rack_header + "1,1950,1000,6\n"
    } else {
      expect result.exit_code == 3 and result.stderr.contains("the next rack wasn't saved")
      expect read_file("next.csv") == previous
    }
  })
}

test "a disk that fails too often to put the old rack back is reported as that" with scenarios {
  with_tool(() => {
    write_file("next.csv", first_try)
    scenarios.set_disk_fault(:error_after(1))
    result = run_command("{rack_options} --keep 2000x2000 week.csv")
    scenarios.set_disk_fault(:ok)
    expect result.exit_code == 3 and result.stderr.contains("may be the old or the new")
    expect read_file("next.csv") == rack_header
  })
}
