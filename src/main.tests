// These tests run the real main, and the real C module, on a simulated machine.
import file_details
import server/scenarios { CommandResult, check_all_or_nothing, read_file, run_command, write_file }
import ./legacy { Legacy, StripSheet, Unfit }
import ./strip { Strip }

const shear_options = "--blade 1250 --hold 40"
const header = "exercise,plates,length,width,thickness\n"
const shop_options = "{shear_options} --sheet 2000x1000"
const rack_header = "pieces,length,width,thickness\n"
const first_try = rack_header + "1,900,900,6\n"

// These may replace a next rack that's already there.
const rack_options = "{shop_options} --rack empty_rack.csv --next-rack next.csv"

fn with_tool(scene: fn()) {
  scenarios.run(
    main,
    autostart: false,
    files: [("week.csv", header + "Butt,2,150,50,6\n"), ("empty_rack.csv", rack_header)],
    scene,
  )
}

fn refusal(message: Str) -> CommandResult {
  CommandResult { exit_code: 1, stderr: "plates: {message}\n" }
}

test "the cuts are numbered, and sheets that are cut alike are listed once" with scenarios {
  with_tool(() => {
    week = header + "Butt,5,150,100,6\nPad,1,220,150,1.5\n"
    expect run_command("{shear_options} --sheet 220x150", input: week).stdout == """
      1.5 mm, sheet 1 of 1
      No cuts: sheet 220 x 150 for Pad

      6 mm, sheets 1 to 2 of 3, cut alike
      Cut  Piece            Gauge  Across  Drops                  Held
        1  sheet 220 x 150    100     150  1a 100 x 150 for Butt  1b 120 x 150
        2  1b 120 x 150        20     150  2a 20 x 150 leftover   2b 100 x 150 for Butt

      6 mm, sheet 3 of 3
      Cut  Piece            Gauge  Across  Drops                  Held
        1  sheet 220 x 150    100     150  1a 100 x 150 for Butt  1b 120 x 150 leftover

      Sheets used, before (uniform strips) and now
      Thickness  Sheet      Before  Now  Saved  Plates mm2  Leftovers mm2  Sheets mm2
      1.5 mm     220 x 150       1    1      0      33,000              0      33,000
      6 mm       220 x 150       3    3      0      75,000         24,000      99,000
      Total                      4    4      0     108,000         24,000     132,000

      """
  })
}

test "sheets that are cut alike for two rows of an exercise are listed once" with scenarios {
  with_tool(() => {
    week = header + "Pad,1,220,150,6\nPad,2,150,220,6\n"
    expect run_command("{shear_options} --sheet 220x150", input: week).stdout.starts_with(
      "6 mm, sheets 1 to 3 of 3, cut alike\nNo cuts: sheet 220 x 150 for Pad\n\nSheets used"
    )
  })
}

test "the summary shows the sheets that nesting saves" with scenarios {
  with_tool(() => {
    week = header + "Bench,2,900,700,6\nButt,48,150,100,6\n"
    expect run_command(shop_options, input: week).stdout.ends_with(
      "Total                        2    1      1   1,980,000         20,000   2,000,000\n"
    )
  })
}

test "a week with no plates takes no sheets" with scenarios {
  with_tool(() => {
    expect run_command(shop_options, input: header).stdout == """
      Sheets used, before (uniform strips) and now
      Thickness  Sheet  Before  Now  Saved  Plates mm2  Leftovers mm2  Sheets mm2
      Total                  0    0      0           0              0           0

      """
  })
}

test "a week that can't be cut is refused, and no cuts are printed" with scenarios {
  with_tool(() => {
    expect run_command("{shear_options} --sheet 2000x1000x3 week.csv")
      == refusal("no --sheet is given for 6 mm")
    expect run_command(shop_options, input: header + "Lap,1,90,90,3\nTab,1,30,30,6\n") == refusal(
      "Tab: 30 x 30 plates can't be cut in strips from a 2000 x 1000 sheet"
        + " with a blade of 1250 and a hold of 40"
    )
    expect run_command(shop_options, input: "") == refusal("the file is empty")
  })
}

test "two ditto marks don't hide a row of the week or the rack" with scenarios {
  with_tool(() => {
    week = each(
      "exercise,plates,length,width,thickness,notes\nA,1,1000,1000,3,bevel\n"
        + "B,1,1000,1000,3,\"\nC,1,1000,1000,3,\"\nD,1,1000,1000,3,\n",
      header + "Lap,1,100,100,3\n\",1,200,100,3\n\",1,300,100,3\n",
    )
    reason = "ditto marks (\") may have hidden a row, since a cell has a line break and a whole"
      + " row's commas, in the row that begins on line 3"
    expect run_command(shop_options, input: week) == refusal(reason)

    write_file("rack.csv", "shelf,{rack_header}top,1,90,90,3\n\",1,400,100,3\n\",2,500,100,3\n")
    expect run_command(
      "{shop_options} --rack rack.csv --keep 200x200 --next-rack next.csv week.csv"
    ) == refusal("rack: {reason}")
    expect read_file("next.csv") is none
  })
}

test "a note of several lines is read, if it has too few commas for a row" with scenarios {
  with_tool(() => {
    week = "exercise,plates,length,width,thickness,notes\n"
      + "Pad,1,1200,1000,3,\"bevel, clean, tack,\nweld, grind\"\n"
    result = run_command(shop_options, input: week)
    expect result.exit_code == 0
    expect result == run_command(shop_options, input: header + "Pad,1,1200,1000,3\n")
  })
}

test "a week that isn't UTF-8 is refused" with scenarios {
  with_tool(() => {
    week = concat([header, "St", [0xf6], "sse,1,150,50,6\n"])
    expect run_command(shop_options, input: week) == refusal("the file isn't UTF-8")
  })
}

test "a wrong answer from the C module exits with 4, and no cuts are printed" with scenarios {
  with_tool(() => {
    strip = Strip { exercise: 0, depth: 2000, pitch: 50, plates: 1 }
    match each(0..4) {
      0 => Legacy.gather.answer_next([])
      1 => Legacy.lay_strips.answer_next([])
      2 => Legacy.lay_strips.answer_next([StripSheet { strips: [strip, strip], copies: 1 }])
      else => Legacy.lay_strips.answer_next(Unfit { order: 1 })
    }

    expect run_command("--blade 2000 --hold 40 --sheet 2000x1000 week.csv") == CommandResult {
      exit_code: 4,
      stderr: "plates: the old C module gave a wrong answer, so nothing is planned\n",
    }
  })
}

test "blank sheets from the C module aren't counted as saved" with scenarios {
  with_tool(() => {
    strip = Strip { exercise: 0, depth: 50, pitch: 150, plates: 2 }
    Legacy.lay_strips.answer_next([
      StripSheet { strips: [strip], copies: 1 },
      StripSheet { strips: [], copies: 99 },
    ])
    result = run_command("{shop_options} week.csv")
    expect result.stdout == "" and result.exit_code == 4
  })
}

test "a wrong command line, or a file that can't be read, exits with 2" with scenarios {
  with_tool(() => {
    for arguments in [
      "{shear_options} week.csv",
      "{shear_options} --sheet 2000 week.csv",
      "{shop_options} --sheet 2500x1250 week.csv",
      "--blade 0 --hold 40 --sheet 2000x1000 week.csv",
      "--blade 1250 --sheet 2000x1000 week.csv",
      "{shop_options} missing.csv",
      "{shop_options} --by-gauge=true week.csv",
    ] {
      result = run_command(arguments)
      expect result.exit_code == 2 and result.stdout == ""
    }
  })
}

test "a second --blade, --hold, --rack, --keep or --next-rack is refused" with scenarios {
  with_tool(() => {
    offcuts = rack_header + "5,900,900,3\n"
    write_file("next.csv", offcuts)
    (option, same, other) = each(
      ("--blade", "1250", "2000"),
      ("--hold", "40", "4"),
      ("--rack", "empty_rack.csv", "next.csv"),
      ("--keep", "200x200", "1x1"),
      ("--next-rack", "next.csv", "other.csv"),
    )
    again = "{option}{each(" ", "=")}{each(same, other)}"
    once = "{rack_options} --keep 200x200 week.csv"
    result = run_command(each("{again} {once}", "{once} {again}"))
    expect result.exit_code == 2 and result.stdout == ""
    expect result.stderr.contains("{option} was given twice")
    expect read_file("next.csv") == offcuts and read_file("other.csv") is none
  })
}

test "--sheet and --by-gauge may be repeated, and the help says that of no other" with scenarios {
  with_tool(() => {
    write_file("week.csv", header + "Pad,6,600,500,3\n")
    once = run_command("{shop_options} --by-gauge week.csv")
    expect once.exit_code == 0
    expect run_command("{shop_options} --by-gauge --sheet 900x900x30 --by-gauge week.csv") == once

    for line in run_command("--help").stdout.lines() {
      if line.contains("repeated") { expect line.words().first() is "--sheet" | "--by-gauge" }
    }
  })
}

test "a name can't put control characters in the cut list" with scenarios {
  with_tool(() => {
    week = header + "\"A\u{1b}\nB\",1,150,{each(50, 150)},6\n"
    expect run_command("{shear_options} --sheet 150x150", input: week).stdout
      .contains("for A\u{fffd}\u{fffd}B")
  })
}

test "plates come from an offcut of their thickness, and take no sheet" with scenarios {
  with_tool(() => {
    write_file("week.csv", header + "Lap,2,200,100,3\n")
    write_file("rack.csv", rack_header + "1,100,400,3\n2,400,100,6\n")
    result = run_command(
      "{shear_options} --sheet {each("2000x1000", "2000x1000x3")} --rack rack.csv week.csv"
    )
    expect result.exit_code == 0 and result.stdout == """
      3 mm, offcut 1 of 1
      Cut  Piece             Gauge  Across  Drops                 Held
        1  offcut 400 x 100    200     100  1a 200 x 100 for Lap  1b 200 x 100 for Lap

      Sheets used, before (uniform strips) and now
      Thickness  Sheet        Before  Now  Saved  Plates mm2  Leftovers mm2  Sheets mm2  Offcuts mm2
      3 mm       2000 x 1000       1    0      1      40,000              0           0       40,000
      Total                        1    0      1      40,000              0           0       40,000

      """
  })
}

test "offcuts that give no plate aren't listed, and are no error" with scenarios {
  with_tool(() => {
    write_file(
      "rack.csv",
      "shelf,thickness,width,length,pieces\nfloor,3,1300,1400,1\n,,,,\ntop,6,700,1000,1\n"
        + "top,3,700,1000,0\ntop,3,700,999,4\n",
    )
    result = run_command("{shop_options} --rack rack.csv", input: header + "Base,1,1000,700,3\n")
    expect result.exit_code == 0 and result.stdout == """
      3 mm, sheet 1 of 1
      Cut  Piece              Gauge  Across  Drops                   Held
        1  sheet 2000 x 1000    700    1000  1a 700 x 1000 for Base  1b 1300 x 1000 leftover

      Sheets used, before (uniform strips) and now
      Thickness  Sheet        Before  Now  Saved  Plates mm2  Leftovers mm2  Sheets mm2  Offcuts mm2
      3 mm       2000 x 1000       1    1      0     700,000      1,300,000   2,000,000            0
      Total                        1    1      0     700,000      1,300,000   2,000,000            0

      """
  })
}

test "a week that's refused without a rack is refused with one" with scenarios {
  with_tool(() => {
    write_file("rack.csv", rack_header + "1,30,30,3\n2,150,50,6\n")
    week = header + each("Tab,1,30,30,3\n", "Butt,2,150,50,6\n")
    options = "{shear_options} --sheet 2000x1000x3"
    refused = run_command(options, input: week)
    expect refused.exit_code == 1
    expect run_command("{options} --rack rack.csv", input: week) == refused
  })
}

test "an invalid rack exits with 1 and an unreadable one with 2, and both say so" with scenarios {
  with_tool(() => {
    command = "{shop_options} --rack shelf.csv week.csv"
    expect run_command(command) == CommandResult {
      exit_code: 2,
      stderr: "plates: rack: \"shelf.csv\": no such file or folder\n",
    }

    write_file("shelf.csv", rack_header + "1,400,100,3\n2,400,0,3\n")
    expect run_command(command) == refusal("rack: width: must be 1 to 2147483647, on line 3")
    write_file("shelf.csv", "")
    expect run_command(command) == refusal("rack: the file is empty")
    write_file("shelf.csv", concat([rack_header, [0xf6]]))
    expect run_command(command) == refusal("rack: the file isn't UTF-8")
  })
}

test "a leftover goes on the rack, and is cut from in the following weeks" with scenarios {
  with_tool(() => {
    first = run_command(
      "{shop_options} --keep 200x200 --next-rack rack2.csv",
      input: header + "Pad,1,1200,1000,3\n",
    )
    expect first.exit_code == 0 and first.stdout == """
      3 mm, sheet 1 of 1
      Cut  Piece              Gauge  Across  Drops                   Held
        1  sheet 2000 x 1000   1200    1000  1a 1200 x 1000 for Pad  1b 800 x 1000 to rack

      Sheets used, before (uniform strips) and now
      Thickness  Sheet        Before  Now  Saved  Plates mm2  Leftovers mm2  Sheets mm2
      3 mm       2000 x 1000       1    1      0   1,200,000        800,000   2,000,000
      Total                        1    1      0   1,200,000        800,000   2,000,000

      """
    expect read_file("rack2.csv") == rack_header + "1,1000,800,3\n"

    second = run_command(
      "{shop_options} --rack rack2.csv --keep 300x1000 --next-rack rack3.csv",
      input: header + "Base,1,1000,500,3\n",
    )
    expect second.exit_code == 0 and second.stdout == """
      3 mm, offcut 1 of 1
      Cut  Piece              Gauge  Across  Drops                   Held
        1  offcut 1000 x 800    500    1000  1a 1000 x 500 for Base  1b 1000 x 300 to rack

      Sheets used, before (uniform strips) and now
      Thickness  Sheet        Before  Now  Saved  Plates mm2  Leftovers mm2  Sheets mm2  Offcuts mm2
      3 mm       2000 x 1000       1    0      1     500,000        300,000           0      800,000
      Total                        1    0      1     500,000        300,000           0      800,000

      """
    expect read_file("rack3.csv") == rack_header + "1,1000,300,3\n"

    third = run_command("{shop_options} --rack rack3.csv", input: header + "Strip,2,1000,300,3\n")
    expect third.exit_code == 0 and third.stdout == """
      3 mm, offcut 1 of 1
      No cuts: offcut 1000 x 300 for Strip

      3 mm, sheet 1 of 1
      Cut  Piece              Gauge  Across  Drops                    Held
        1  sheet 2000 x 1000    300    1000  1a 300 x 1000 for Strip  1b 1700 x 1000 leftover

      Sheets used, before (uniform strips) and now
      Thickness  Sheet        Before  Now  Saved  Plates mm2  Leftovers mm2  Sheets mm2  Offcuts mm2
      3 mm       2000 x 1000       1    1      0     600,000      1,700,000   2,000,000      300,000
      Total                        1    1      0     600,000      1,700,000   2,000,000      300,000

      """
  })
}

test "a piece that gives no plate stays whole, and goes on the rack" with scenarios {
  with_tool(() => {
    result = run_command(
      "{shop_options} --keep 300x200 --next-rack next.csv",
      input: header + "Lap,4,250,150,3\nPad,2,400,400,3\nButt,4,700,200,3\n",
    )
    expect result.exit_code == 0 and result.stdout == """
      3 mm, sheet 1 of 1
      Cut  Piece              Gauge  Across  Drops                  Held
        1  sheet 2000 x 1000   1200    1000  1a 1200 x 1000         1b 800 x 1000 to rack
        2  1a 1200 x 1000       400    1000  2a 400 x 1000          2b 800 x 1000
        3  2a 400 x 1000        400     400  3a 400 x 400 for Pad   3b 400 x 600
        4  3b 400 x 600         400     400  4a 400 x 400 for Pad   4b 400 x 200 to rack
        5  2b 800 x 1000        700     800  5a 800 x 700           5b 800 x 300
        6  5a 800 x 700         200     700  6a 200 x 700 for Butt  6b 600 x 700
        7  6b 600 x 700         200     700  7a 200 x 700 for Butt  7b 400 x 700
        8  7b 400 x 700         200     700  8a 200 x 700 for Butt  8b 200 x 700 for Butt
        9  5b 800 x 300         250     300  9a 250 x 300           9b 550 x 300
       10  9a 250 x 300         150     250  10a 250 x 150 for Lap  10b 250 x 150 for Lap
       11  9b 550 x 300         250     300  11a 250 x 300          11b 300 x 300 to rack
       12  11a 250 x 300        150     250  12a 250 x 150 for Lap  12b 250 x 150 for Lap

      Sheets used, before (uniform strips) and now
      Thickness  Sheet        Before  Now  Saved  Plates mm2  Leftovers mm2  Sheets mm2
      3 mm       2000 x 1000       1    1      0   1,030,000        970,000   2,000,000
      Total                        1    1      0   1,030,000        970,000   2,000,000

      """
    expect read_file("next.csv") == rack_header + "1,1000,800,3\n1,400,200,3\n1,300,300,3\n"

    week = header + "Tee,5,350,125,3\nBar,3,400,60,3\n"
    expect run_command(shop_options, input: week).stdout.contains(" 195 x 400 leftover")
  })
}

test "a piece of an offcut that gives no plate stays whole too" with scenarios {
  with_tool(() => {
    write_file("rack.csv", rack_header + "1,650,1000,5\n")
    result = run_command(
      "{shop_options} --rack rack.csv --keep 250x225 --next-rack next.csv {each("", "--by-gauge")}",
      input: header + "A,2,400,225,5\nB,1,550,175,5\nC,5,250,100,5\nD,3,200,300,5\n",
    )
    expect result.exit_code == 0 and result.stdout.contains(" 225 x 250 to rack")
    expect read_file("next.csv") == rack_header + "1,250,225,5\n"
  })
}

test "untouched offcuts stay on the rack, however small and of any thickness" with scenarios {
  with_tool(() => {
    write_file(
      "rack.csv",
      rack_header + "1,45,90,10\n1,300,50,1.60\n1,1000,1000,1.6\n1,120,60,6\n2,50,300,1.6\n",
    )

    // It's longer than the new one.
    write_file("next.csv", rack_header + "1,900,900,6\n".repeat(9))
    result = run_command(
      "{shop_options} --rack rack.csv --keep 200x200 --next-rack next.csv",
      input: header + "Tee,1,100,60,6\nTab,4,150,50,1.6\n",
    )
    expect result.exit_code == 0 and result.stdout == """
      1.6 mm, offcuts 1 to 2 of 2, cut alike
      Cut  Piece            Gauge  Across  Drops                Held
        1  offcut 300 x 50    150      50  1a 150 x 50 for Tab  1b 150 x 50 for Tab

      6 mm, offcut 1 of 1
      Cut  Piece            Gauge  Across  Drops                Held
        1  offcut 120 x 60     20      60  1a 20 x 60 leftover  1b 100 x 60 for Tee

      Sheets used, before (uniform strips) and now
      Thickness  Sheet        Before  Now  Saved  Plates mm2  Leftovers mm2  Sheets mm2  Offcuts mm2
      1.6 mm     2000 x 1000       1    0      1      30,000              0           0       30,000
      6 mm       2000 x 1000       1    0      1       6,000          1,200           0        7,200
      Total                        2    0      2      36,000          1,200           0       37,200

      """
    expect read_file("next.csv") == rack_header + "1,1000,1000,1.6\n1,300,50,1.6\n1,90,45,10\n"
  })
}

test "--next-rack and --keep go together" with scenarios {
  with_tool(() => {
    options = each("--next-rack next.csv", "--keep 200x200", "--next-rack next.csv --keep 200")
    result = run_command("{shop_options} {options} week.csv")
    expect result.exit_code == 2 and result.stdout == "" and read_file("next.csv") is none
  })
}

test "the next rack can't replace the rack or the week" with scenarios {
  with_tool(() => {
    write_file("rack.csv", rack_header + "1,400,100,3\n")
    write_file("week.csv", header + "Lap,2,200,100,3\n")
    (file, input) = each(("./rack.csv", "the rack"), ("week.csv", "the week"))
    expect run_command("{shop_options} --rack rack.csv --keep 200x200 --next-rack {file} week.csv")
      == CommandResult {
        exit_code: 2,
        stderr: "plates: --next-rack would overwrite {input}. Give --next-rack a new name\n",
      }

    expect read_file("rack.csv") == rack_header + "1,400,100,3\n"
    expect read_file("week.csv") == header + "Lap,2,200,100,3\n"
  })
}

test "forgetting --rack doesn't lose the rack" with scenarios {
  with_tool(() => {
    write_file("rack.csv", rack_header + "1,400,100,3\n")
    result = run_command("{shop_options} --keep 200x200 --next-rack rack.csv week.csv")
    expect result.exit_code == 2 and result.stdout == "" and result.stderr.contains("no --rack")
    expect read_file("rack.csv") == rack_header + "1,400,100,3\n"
  })
}

test "a week that's piped in isn't replaced" with scenarios {
  with_tool(() => {
    week = header + "Lap,2,200,100,3\n"
    write_file("week.csv", week)
    write_file("rack.csv", rack_header + "1,400,100,3\n")
    result =
      run_command("{shop_options} --rack rack.csv --keep 200x200 --next-rack week.csv", input: week)
    expect result.exit_code == 2 and result.stdout == "" and result.stderr.contains("isn't a rack")
    expect read_file("week.csv") == week
  })
}

// What may already have the next rack's name. Only its header makes a file a rack.
table Occupant     | is_rack: Bool | contents: List<u8> {
  rack             | true          | concat([rack_header, "1,900,900,6\n"])
  bare_header      | true          | concat([rack_header.trim()])
  spreadsheet_rack | true          | concat(["\u{feff},,\r\nShelf, Width ,\"Length\",THICKNESS,Pieces\r\n"])
  broken_rows      | true          | concat([rack_header, "2147483648,90,45,3\n1,\"", [0xf6]])
  week             | false         | concat([header, "Lap,2,200,100,3\n"])
  week_with_pieces | false         | concat(["pieces,", header, "4,Lap,2,200,100,3\n"])
  list             | false         | concat(["3 mm, sheet 1 of 1\n"])
  blank_line       | false         | concat(["\n"])
  picture          | false         | concat([[0x89], "PNG\r\n"])
  late_header      | false         | concat(["Offcuts\n", rack_header])
  missing_column   | false         | concat(["pieces,length,width\n"])
  repeated_column  | false         | concat(["Pieces,", rack_header])
  broken_header    | false         | concat([rack_header.trim(), ",\"shelf\n"])
  latin_header     | false         | concat([rack_header.trim(), ",Gr", [0xf6], "sse\n"])
}

test "a file that isn't empty is replaced just if it's a rack and --rack is given" with scenarios {
  with_tool(() => {
    occupant = each(Occupant.all)
    rack_option = each("", "--rack rack.csv")
    write_file("next.csv", occupant.contents)
    write_file("rack.csv", rack_header + "1,400,100,3\n")
    result = run_command(
      "{shop_options} {rack_option} --keep 200x200 --next-rack next.csv {each("", "week.csv")}",
      input: header,
    )
    if occupant.is_rack and not rack_option.is_empty() {
      expect result.exit_code == 0
      expect read_file("next.csv") is some(next) and next.starts_with(rack_header + "1,400,100,3\n")
    } else {
      expect result.exit_code == 2 and result.stdout == "" and result.stderr.contains("a new name")
      expect scenarios.read_file_bytes("next.csv") == occupant.contents
    }
  })
}

test "a file that can't be read isn't taken for a rack" with scenarios {
  with_tool(() => {
    write_file("next.csv", first_try)
    scenarios.main_host().run_function(() => file_details.chmod("next.csv", 0o200))
    result = run_command("{rack_options} --keep 200x200 week.csv")
    expect result.exit_code == 2 and result.stdout == "" and result.stderr.contains("can't read")
    expect read_file("next.csv") == first_try
  })
}

test "an empty file is replaced, with or without --rack" with scenarios {
  with_tool(() => {
    write_file("next.csv", "")
    write_file("rack.csv", rack_header)
    options = "{each("", "--rack rack.csv")} --keep 200x200 --next-rack next.csv"
    expect run_command("{shop_options} {options} week.csv").exit_code == 0
    expect read_file("next.csv") == rack_header + "1,1950,1000,6\n"
  })
}

test "a corrected week replaces the next rack from the first try" with scenarios {
  with_tool(() => {
    write_file("rack.csv", rack_header + "1,400,100,6\n")
    command = "{shop_options} --rack rack.csv --keep 200x200 --next-rack next.csv"
    expect run_command(command, input: header + each("", "Pad,1,500,1000,3\n")).exit_code == 0
    expect run_command(command, input: header + "Pad,1,1200,1000,3\n").exit_code == 0
    expect read_file("next.csv") == rack_header + "1,1000,800,3\n1,400,100,6\n"
  })
}

test "the rack isn't replaced through a link that's made while the week is awaited" with scenarios {
  with_tool(() => {
    write_file("rack.csv", rack_header + "1,400,100,3\n")
    tool =
      scenarios.start_command("{shop_options} --rack rack.csv --keep 200x200 --next-rack next.csv")
    expect tool.wait_for_exit(1s) is none
    scenarios.main_host().run_function(() => file_details.make_symlink("rack.csv", "next.csv"))
    tool.type_text(header + "Lap,2,200,100,3\n")
    tool.close_input()

    expect tool.wait_for_exit(1m) == 3 and tool.stdout().contains("Total")
    expect tool.stderr().contains("wasn't saved: --next-rack would overwrite the rack")
    expect read_file("rack.csv") == rack_header + "1,400,100,3\n"
  })
}

test "a week that's refused leaves the next rack as it was" with scenarios {
  with_tool(() => {
    write_file("next.csv", first_try)
    week = header + each("Tab,1,30,30,6\n", "Tab,one,90,90,6\n")
    result = run_command("{rack_options} --keep 200x200", input: week)
    expect result.exit_code == 1 and read_file("next.csv") == first_try
  })
}

test "a crash or a failing disk leaves the old next rack or the whole new one" with scenarios {
  with_tool(() => {
    write_file("next.csv", rack_header + "1,400,100,3\n")
    check_all_or_nothing("{rack_options} --keep 200x200 week.csv")
  })
}

test "whichever step fails, the next rack is saved, or else left as it was" with scenarios {
  with_tool(() => {
    if each(true, false) { write_file("next.csv", first_try) }
    previous = read_file("next.csv")
    scenarios.main_host().edit_disk(disk => disk.failing_changes = [each(0..10)])
    result = run_command("{rack_options} --keep 200x200 week.csv")
    if result.exit_code == 0 {
      expect read_file("next.csv") == rack_header + "1,1950,1000,6\n"
    } else {
      expect result.exit_code == 3 and result.stderr.contains("the next rack wasn't saved")
      expect read_file("next.csv") == previous
    }
  })
}

test "a disk that fails too often to put the old rack back is reported as that" with scenarios {
  with_tool(() => {
    write_file("next.csv", first_try)
    scenarios.set_disk_fault(:error_after(1))
    result = run_command("{rack_options} --keep 2000x2000 week.csv")
    scenarios.set_disk_fault(:ok)
    expect result.exit_code == 3 and result.stderr.contains("may be the old or the new")
    expect read_file("next.csv") == rack_header
  })
}

test "--by-gauge cuts all the strips before it moves the gauge, and renumbers them" with scenarios {
  with_tool(() => {
    write_file("week.csv", header + "Pad,6,600,500,3\n")
    plain = run_command("{shop_options} week.csv")
    expect plain.exit_code == 0 and plain.stdout == """
      3 mm, sheet 1 of 1
      Cut  Piece              Gauge  Across  Drops                 Held
        1  sheet 2000 x 1000    600    1000  1a 600 x 1000         1b 1400 x 1000
        2  1a 600 x 1000        500     600  2a 600 x 500 for Pad  2b 600 x 500 for Pad
        3  1b 1400 x 1000       600    1000  3a 600 x 1000         3b 800 x 1000
        4  3a 600 x 1000        500     600  4a 600 x 500 for Pad  4b 600 x 500 for Pad
        5  3b 800 x 1000        600    1000  5a 600 x 1000         5b 200 x 1000 leftover
        6  5a 600 x 1000        500     600  6a 600 x 500 for Pad  6b 600 x 500 for Pad

      Sheets used, before (uniform strips) and now
      Thickness  Sheet        Before  Now  Saved  Plates mm2  Leftovers mm2  Sheets mm2
      3 mm       2000 x 1000       1    1      0   1,800,000        200,000   2,000,000
      Total                        1    1      0   1,800,000        200,000   2,000,000

      """

    grouped = run_command("{shop_options} --by-gauge week.csv")
    expect grouped.exit_code == 0 and grouped.stdout == """
      3 mm, sheet 1 of 1
      Cut  Piece              Gauge  Across  Drops                 Held
        1  sheet 2000 x 1000    600    1000  1a 600 x 1000         1b 1400 x 1000
        2  1b 1400 x 1000       600    1000  2a 600 x 1000         2b 800 x 1000
        3  2b 800 x 1000        600    1000  3a 600 x 1000         3b 200 x 1000 leftover
        4  1a 600 x 1000        500     600  4a 600 x 500 for Pad  4b 600 x 500 for Pad
        5  2a 600 x 1000        500     600  5a 600 x 500 for Pad  5b 600 x 500 for Pad
        6  3a 600 x 1000        500     600  6a 600 x 500 for Pad  6b 600 x 500 for Pad

      Sheets used, before (uniform strips) and now
      Thickness  Sheet        Before  Now  Saved  Plates mm2  Leftovers mm2  Sheets mm2
      3 mm       2000 x 1000       1    1      0   1,800,000        200,000   2,000,000
      Total                        1    1      0   1,800,000        200,000   2,000,000

      """
  })
}

test "--by-gauge moves to the longest setting that it can" with scenarios {
  with_tool(() => {
    week = header + "Base,4,700,250,6\nWeb,2,1000,500,6\n"
    result = run_command("{shop_options} --by-gauge", input: week)
    expect result.exit_code == 0 and result.stdout == """
      6 mm, sheet 1 of 1
      Cut  Piece              Gauge  Across  Drops                  Held
        1  sheet 2000 x 1000   1000    1000  1a 1000 x 1000         1b 1000 x 1000
        2  1b 1000 x 1000       700    1000  2a 700 x 1000          2b 300 x 1000 leftover
        3  1a 1000 x 1000       500    1000  3a 1000 x 500 for Web  3b 1000 x 500 for Web
        4  2a 700 x 1000        250     700  4a 700 x 250 for Base  4b 700 x 750
        5  4b 700 x 750         250     700  5a 700 x 250 for Base  5b 700 x 500
        6  5b 700 x 500         250     700  6a 700 x 250 for Base  6b 700 x 250 for Base

      Sheets used, before (uniform strips) and now
      Thickness  Sheet        Before  Now  Saved  Plates mm2  Leftovers mm2  Sheets mm2
      6 mm       2000 x 1000       1    1      0   1,700,000        300,000   2,000,000
      Total                        1    1      0   1,700,000        300,000   2,000,000

      """
  })
}

test "--by-gauge keeps the list's order at one setting, whatever is across" with scenarios {
  with_tool(() => {
    week = header + "Base,2,900,500,6\nWeb,2,1100,500,6\n"
    result = run_command("{shop_options} --by-gauge", input: week)
    expect result.exit_code == 0 and result.stdout == """
      6 mm, sheet 1 of 1
      Cut  Piece              Gauge  Across  Drops                  Held
        1  sheet 2000 x 1000   1100    1000  1a 1100 x 1000         1b 900 x 1000
        2  1a 1100 x 1000       500    1100  2a 1100 x 500 for Web  2b 1100 x 500 for Web
        3  1b 900 x 1000        500     900  3a 900 x 500 for Base  3b 900 x 500 for Base

      Sheets used, before (uniform strips) and now
      Thickness  Sheet        Before  Now  Saved  Plates mm2  Leftovers mm2  Sheets mm2
      6 mm       2000 x 1000       1    1      0   2,000,000              0   2,000,000
      Total                        1    1      0   2,000,000              0   2,000,000

      """
  })
}

test "--by-gauge keeps the headings of sheets that are cut alike" with scenarios {
  with_tool(() => {
    week = header + "Base,12,625,500,6\nPad,1,1200,1000,3\n"
    result = run_command("--by-gauge {shop_options}", input: week)
    expect result.exit_code == 0 and result.stdout == """
      3 mm, sheet 1 of 1
      Cut  Piece              Gauge  Across  Drops                   Held
        1  sheet 2000 x 1000   1200    1000  1a 1200 x 1000 for Pad  1b 800 x 1000 leftover

      6 mm, sheets 1 to 2 of 2, cut alike
      Cut  Piece              Gauge  Across  Drops                  Held
        1  sheet 2000 x 1000    625    1000  1a 625 x 1000          1b 1375 x 1000
        2  1b 1375 x 1000       625    1000  2a 625 x 1000          2b 750 x 1000
        3  2b 750 x 1000        625    1000  3a 625 x 1000          3b 125 x 1000 leftover
        4  1a 625 x 1000        500     625  4a 625 x 500 for Base  4b 625 x 500 for Base
        5  2a 625 x 1000        500     625  5a 625 x 500 for Base  5b 625 x 500 for Base
        6  3a 625 x 1000        500     625  6a 625 x 500 for Base  6b 625 x 500 for Base

      Sheets used, before (uniform strips) and now
      Thickness  Sheet        Before  Now  Saved  Plates mm2  Leftovers mm2  Sheets mm2
      3 mm       2000 x 1000       1    1      0   1,200,000        800,000   2,000,000
      6 mm       2000 x 1000       2    2      0   3,750,000        250,000   4,000,000
      Total                        3    3      0   4,950,000      1,050,000   6,000,000

      """
  })
}

test "--by-gauge orders an offcut's cuts, and keeps the marks and the next rack" with scenarios {
  with_tool(() => {
    write_file("rack.csv", rack_header + "1,900,300,3\n1,200,100,6\n")
    result = run_command(
      "{shop_options} --rack rack.csv --keep 200x200 --next-rack next.csv --by-gauge",
      input: header + "Lap,4,350,150,3\nTab,1,200,100,6\n",
    )
    expect result.exit_code == 0 and result.stdout == """
      3 mm, offcut 1 of 1
      Cut  Piece             Gauge  Across  Drops                 Held
        1  offcut 900 x 300    350     300  1a 350 x 300          1b 550 x 300
        2  1b 550 x 300        350     300  2a 350 x 300          2b 200 x 300 to rack
        3  1a 350 x 300        150     350  3a 350 x 150 for Lap  3b 350 x 150 for Lap
        4  2a 350 x 300        150     350  4a 350 x 150 for Lap  4b 350 x 150 for Lap

      6 mm, offcut 1 of 1
      No cuts: offcut 200 x 100 for Tab

      Sheets used, before (uniform strips) and now
      Thickness  Sheet        Before  Now  Saved  Plates mm2  Leftovers mm2  Sheets mm2  Offcuts mm2
      3 mm       2000 x 1000       1    0      1     210,000         60,000           0      270,000
      6 mm       2000 x 1000       1    0      1      20,000              0           0       20,000
      Total                        2    0      2     230,000         60,000           0      290,000

      """
    expect read_file("next.csv") == rack_header + "1,300,200,3\n"
  })
}

test "a week that's refused without --by-gauge is refused with it" with scenarios {
  with_tool(() => {
    week = header + "Pad,6,600,500,3\nDoor,1,2100,900,3\n"
    refused = run_command("{shop_options} --by-gauge", input: week)
    expect refused.exit_code == 1 and refused.stdout == "" and refused.stderr.contains("Door")
    expect run_command(shop_options, input: week) == refused
  })
}
