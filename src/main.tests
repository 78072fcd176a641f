// These tests run the real main, and the real C module, on a simulated machine. This file has the
// helpers and a plain week's list, and each main_*.tests has one more subject.
import server/scenarios { CommandResult, run_command, write_file }

pub const shear_options = "--blade 1250 --hold 40"
pub const shop_options = "{shear_options} --sheet 2000x1000"
pub const header = "exercise,plates,length,width,thickness\n"
pub const rack_header = "pieces,length,width,thickness\n"

// These may replace a next rack that's already there.
pub const rack_options = "{shop_options} --rack empty_rack.csv --next-rack next.csv"

pub fn with_tool(scene: fn()) {
  scenarios.run(
    main,
    autostart: false,
    files: [("week.csv", header + "Butt,2,150,50,6\n"), ("empty_rack.csv", rack_header)],
    scene,
  )
}

pub fn refusal(message: Str) -> CommandResult {
  CommandResult { exit_code: 1, stderr: "plates: {message}\n" }
}

test "the first week in README.md takes one sheet, where the old strips took two" with scenarios {
  with_tool(() => {
    write_file("week.csv", header + "Base,1,1200,700,6\nWeb,1,1200,300,6\n")
    result = run_command("{shop_options} week.csv")
    expect result.exit_code == 0 and result.stdout == """
      6 mm, sheet 1 of 1
      Cut  Piece              Gauge  Across  Drops                   Held
        1  sheet 2000 x 1000   1200    1000  1a 1200 x 1000          1b 800 x 1000 leftover
        2  1a 1200 x 1000       700    1200  2a 1200 x 700 for Base  2b 1200 x 300 for Web

      Sheets used, before (uniform strips) and now
      Thickness  Sheet        Before  Now  Saved  Plates mm2  Leftovers mm2  Sheets mm2
      6 mm       2000 x 1000       2    1      1   1,200,000        800,000   2,000,000
      Total                        2    1      1   1,200,000        800,000   2,000,000

      """
  })
}

test "the cuts are numbered, and sheets that are cut alike are listed once" with scenarios {
  with_tool(() => {
    week = header + "Butt,5,150,100,6\nPad,1,220,150,1.5\n"
    expect run_command("{shear_options} --sheet 220x150", input: week).stdout == """
      1.5 mm, sheet 1 of 1
      No cuts: sheet 220 x 150 for Pad

      6 mm, sheets 1 to 2 of 3, cut alike
      Cut  Piece            Gauge  Across  Drops                  Held
        1  sheet 220 x 150    100     150  1a 100 x 150 for Butt  1b 120 x 150
        2  1b 120 x 150        20     150  2a 20 x 150 leftover   2b 100 x 150 for Butt

      6 mm, sheet 3 of 3
      Cut  Piece            Gauge  Across  Drops                  Held
        1  sheet 220 x 150    100     150  1a 100 x 150 for Butt  1b 120 x 150 leftover

      Sheets used, before (uniform strips) and now
      Thickness  Sheet      Before  Now  Saved  Plates mm2  Leftovers mm2  Sheets mm2
      1.5 mm     220 x 150       1    1      0      33,000              0      33,000
      6 mm       220 x 150       3    3      0      75,000         24,000      99,000
      Total                      4    4      0     108,000         24,000     132,000

      """
  })
}

test "sheets that are cut alike for two rows of an exercise are listed once" with scenarios {
  with_tool(() => {
    week = header + "Pad,1,220,150,6\nPad,2,150,220,6\n"
    expect run_command("{shear_options} --sheet 220x150", input: week).stdout.starts_with(
      "6 mm, sheets 1 to 3 of 3, cut alike\nNo cuts: sheet 220 x 150 for Pad\n\nSheets used"
    )
  })
}

test "the summary shows the sheets that nesting saves" with scenarios {
  with_tool(() => {
    week = header + "Bench,2,900,700,6\nButt,48,150,100,6\n"
    expect run_command(shop_options, input: week).stdout.ends_with(
      "Total                        2    1      1   1,980,000         20,000   2,000,000\n"
    )
  })
}

test "a thickness is cut from its own size of sheet, and a size that's unused is ignored"
    with scenarios {
  with_tool(() => {
    result = run_command(
      "{shop_options} --sheet 1250x2500x1.50 --sheet 900x900x30",
      input: header + "Pad,1,2000,1000,10\nSkin,2,1250,1250,1.5",
    )
    expect result.exit_code == 0 and result.stdout == """
      1.5 mm, sheet 1 of 1
      Cut  Piece              Gauge  Across  Drops                    Held
        1  sheet 2500 x 1250   1250    1250  1a 1250 x 1250 for Skin  1b 1250 x 1250 for Skin

      10 mm, sheet 1 of 1
      No cuts: sheet 2000 x 1000 for Pad

      Sheets used, before (uniform strips) and now
      Thickness  Sheet        Before  Now  Saved  Plates mm2  Leftovers mm2  Sheets mm2
      1.5 mm     2500 x 1250       1    1      0   3,125,000              0   3,125,000
      10 mm      2000 x 1000       1    1      0   2,000,000              0   2,000,000
      Total                        2    2      0   5,125,000              0   5,125,000

      """
  })
}

test "a week with no plates takes no sheets" with scenarios {
  with_tool(() => {
    expect run_command(shop_options, input: header).stdout == """
      Sheets used, before (uniform strips) and now
      Thickness  Sheet  Before  Now  Saved  Plates mm2  Leftovers mm2  Sheets mm2
      Total                  0    0      0           0              0           0

      """
  })
}

test "a week is read as a spreadsheet saves it" with scenarios {
  with_tool(() => {
    week = "\u{feff}Thickness, Width ,Length,Room,Plates,Exercise\r\n,,,,,\r\n"
      + "3.00,1000,1990,B2,1,\"Pad, flat\"\r\n,,,B2,0,Theory\r\n"
    result = run_command(shop_options, input: week)
    expect result.exit_code == 0 and result.stdout == """
      3 mm, sheet 1 of 1
      Cut  Piece              Gauge  Across  Drops                  Held
        1  sheet 2000 x 1000     10    1000  1a 10 x 1000 leftover  1b 1990 x 1000 for Pad, flat

      Sheets used, before (uniform strips) and now
      Thickness  Sheet        Before  Now  Saved  Plates mm2  Leftovers mm2  Sheets mm2
      3 mm       2000 x 1000       1    1      0   1,990,000         10,000   2,000,000
      Total                        1    1      0   1,990,000         10,000   2,000,000

      """
  })
}

test "a note of several lines is read, if it has too few commas for a row" with scenarios {
  with_tool(() => {
    week = "exercise,plates,length,width,thickness,notes\n"
      + "Pad,1,1200,1000,3,\"bevel, clean, tack,\nweld, grind\"\n"
    result = run_command(shop_options, input: week)
    expect result.exit_code == 0
    expect result == run_command(shop_options, input: header + "Pad,1,1200,1000,3\n")
  })
}

test "a name can't put control characters in the cut list" with scenarios {
  with_tool(() => {
    week = header + "\"A\u{1b}\nB\",1,150,{each(50, 150)},6\n"
    expect run_command("{shear_options} --sheet 150x150", input: week).stdout
      .contains("for A\u{fffd}\u{fffd}B")
  })
}
