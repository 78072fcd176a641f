// The weeks, racks and answers from the C module for which no cuts are printed.
import server/scenarios { CommandResult, read_file, run_command, write_file }
import ./legacy { Legacy, StripSheet, Unfit }
import ./main { header, rack_header, refusal, shear_options, shop_options, with_tool }
import ./strip { Strip }

test "a week that can't be cut is refused, and no cuts are printed" with scenarios {
  with_tool(() => {
    expect run_command("{shear_options} --sheet 2000x1000x3 week.csv")
      == refusal("no --sheet is given for 6 mm")
    expect run_command(shop_options, input: header + "Lap,1,90,90,3\nTab,1,30,30,6\n") == refusal(
      "Tab: 30 x 30 plates can't be cut in strips from a 2000 x 1000 sheet"
        + " with a blade of 1250 and a hold of 40"
    )
    expect run_command(shop_options, input: "") == refusal("the file is empty")
  })
}

test "one thickness with no size of sheet stops the others too" with scenarios {
  with_tool(() => {
    week = header + "Lap,2,200,100,3\nButt,2,150,50,6\n"
    expect run_command("{shear_options} --sheet 2000x1000x3", input: week)
      == refusal("no --sheet is given for 6 mm")
  })
}

test "a week that's refused without a rack is refused with one" with scenarios {
  with_tool(() => {
    write_file("rack.csv", rack_header + "1,30,30,3\n2,150,50,6\n")
    week = header + each("Tab,1,30,30,3\n", "Butt,2,150,50,6\n")
    options = "{shear_options} --sheet 2000x1000x3"
    refused = run_command(options, input: week)
    expect refused.exit_code == 1
    expect run_command("{options} --rack rack.csv", input: week) == refused
  })
}

test "a week that's refused without --by-gauge is refused with it" with scenarios {
  with_tool(() => {
    week = header + "Pad,6,600,500,3\nDoor,1,2100,900,3\n"
    refused = run_command("{shop_options} --by-gauge", input: week)
    expect refused.exit_code == 1 and refused.stdout == "" and refused.stderr.contains("Door")
    expect run_command(shop_options, input: week) == refused
  })
}

test "a week that isn't UTF-8 is refused" with scenarios {
  with_tool(() => {
    week = concat([header, "St", [0xf6], "sse,1,150,50,6\n"])
    expect run_command(shop_options, input: week) == refusal("the file isn't UTF-8")
  })
}

test "two ditto marks don't hide a row of the week or the rack" with scenarios {
  with_tool(() => {
    week = each(
      "exercise,plates,length,width,thickness,notes\nA,1,1000,1000,3,bevel\n"
        + "B,1,1000,1000,3,\"\nC,1,1000,1000,3,\"\nD,1,1000,1000,3,\n",
      header + "Lap,1,100,100,3\n\",1,200,100,3\n\",1,300,100,3\n",
    )
    reason = "ditto marks (\") may have hidden a row, since a cell has a line break and a whole"
      + " row's commas, in the row that begins on line 3"
    expect run_command(shop_options, input: week) == refusal(reason)

    write_file("rack.csv", "shelf,{rack_header}top,1,90,90,3\n\",1,400,100,3\n\",2,500,100,3\n")
    expect run_command(
      "{shop_options} --rack rack.csv --keep 200x200 --next-rack next.csv week.csv"
    ) == refusal("rack: {reason}")
    expect read_file("next.csv") is none
  })
}

test "an invalid rack exits with 1 and an unreadable one with 2, and both say so" with scenarios {
  with_tool(() => {
    command = "{shop_options} --rack shelf.csv week.csv"
    expect run_command(command) == CommandResult {
      exit_code: 2,
      stderr: "plates: rack: \"shelf.csv\": no such file or folder\n",
    }

    write_file("shelf.csv", rack_header + "1,400,100,3\n2,400,0,3\n")
    expect run_command(command) == refusal("rack: width: must be 1 to 2147483647, on line 3")
    write_file("shelf.csv", "")
    expect run_command(command) == refusal("rack: the file is empty")
    write_file("shelf.csv", concat([rack_header, [0xf6]]))
    expect run_command(command) == refusal("rack: the file isn't UTF-8")
  })
}

test "a wrong answer from the C module exits with 4, and no cuts are printed" with scenarios {
  with_tool(() => {
    strip = Strip { exercise: 0, depth: 2000, pitch: 50, plates: 1 }
    match each(0..4) {
      0 => Legacy.gather.answer_next([])
      1 => Legacy.lay_strips.answer_next([])
      2 => Legacy.lay_strips.answer_next([StripSheet { strips: [strip, strip], copies: 1 }])
      else => Legacy.lay_strips.answer_next(Unfit { order: 1 })
    }

    expect run_command("--blade 2000 --hold 40 --sheet 2000x1000 week.csv") == CommandResult {
      exit_code: 4,
      stderr: "plates: the old C module gave a wrong answer, so nothing is planned\n",
    }
  })
}

test "blank sheets from the C module aren't counted as saved" with scenarios {
  with_tool(() => {
    strip = Strip { exercise: 0, depth: 50, pitch: 150, plates: 2 }
    Legacy.lay_strips.answer_next([
      StripSheet { strips: [strip], copies: 1 },
      StripSheet { strips: [], copies: 99 },
    ])
    result = run_command("{shop_options} week.csv")
    expect result.stdout == "" and result.exit_code == 4
  })
}
