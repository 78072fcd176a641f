// The list of cuts as --by-gauge orders it.
import server/scenarios { read_file, run_command, write_file }
import ./main { header, rack_header, shop_options, with_tool }

test "--by-gauge cuts all the strips before it moves the gauge, and renumbers them" with scenarios {
  with_tool(() => {
    write_file("week.csv", header + "Pad,6,600,500,3\n")
    plain = run_command("{shop_options} week.csv")
    expect plain.exit_code == 0 and plain.stdout == """
      3 mm, sheet 1 of 1
      Cut  Piece              Gauge  Across  Drops                 Held
        1  sheet 2000 x 1000    600    1000  1a 600 x 1000         1b 1400 x 1000
        2  1a 600 x 1000        500     600  2a 600 x 500 for Pad  2b 600 x 500 for Pad
        3  1b 1400 x 1000       600    1000  3a 600 x 1000         3b 800 x 1000
        4  3a 600 x 1000        500     600  4a 600 x 500 for Pad  4b 600 x 500 for Pad
        5  3b 800 x 1000        600    1000  5a 600 x 1000         5b 200 x 1000 leftover
        6  5a 600 x 1000        500     600  6a 600 x 500 for Pad  6b 600 x 500 for Pad

      Sheets used, before (uniform strips) and now
      Thickness  Sheet        Before  Now  Saved  Plates mm2  Leftovers mm2  Sheets mm2
      3 mm       2000 x 1000       1    1      0   1,800,000        200,000   2,000,000
      Total                        1    1      0   1,800,000        200,000   2,000,000

      """

    grouped = run_command("{shop_options} --by-gauge week.csv")
    expect grouped.exit_code == 0 and grouped.stdout == """
      3 mm, sheet 1 of 1
      Cut  Piece              Gauge  Across  Drops                 Held
        1  sheet 2000 x 1000    600    1000  1a 600 x 1000         1b 1400 x 1000
        2  1b 1400 x 1000       600    1000  2a 600 x 1000         2b 800 x 1000
        3  2b 800 x 1000        600    1000  3a 600 x 1000         3b 200 x 1000 leftover
        4  1a 600 x 1000        500     600  4a 600 x 500 for Pad  4b 600 x 500 for Pad
        5  2a 600 x 1000        500     600  5a 600 x 500 for Pad  5b 600 x 500 for Pad
        6  3a 600 x 1000        500     600  6a 600 x 500 for Pad  6b 600 x 500 for Pad

      Sheets used, before (uniform strips) and now
      Thickness  Sheet        Before  Now  Saved  Plates mm2  Leftovers mm2  Sheets mm2
      3 mm       2000 x 1000       1    1      0   1,800,000        200,000   2,000,000
      Total                        1    1      0   1,800,000        200,000   2,000,000

      """
  })
}

test "--by-gauge moves to the longest setting that it can" with scenarios {
  with_tool(() => {
    week = header + "Base,4,700,250,6\nWeb,2,1000,500,6\n"
    result = run_command("{shop_options} --by-gauge", input: week)
    expect result.exit_code == 0 and result.stdout == """
      6 mm, sheet 1 of 1
      Cut  Piece              Gauge  Across  Drops                  Held
        1  sheet 2000 x 1000   1000    1000  1a 1000 x 1000         1b 1000 x 1000
        2  1b 1000 x 1000       700    1000  2a 700 x 1000          2b 300 x 1000 leftover
        3  1a 1000 x 1000       500    1000  3a 1000 x 500 for Web  3b 1000 x 500 for Web
        4  2a 700 x 1000        250     700  4a 700 x 250 for Base  4b 700 x 750
        5  4b 700 x 750         250     700  5a 700 x 250 for Base  5b 700 x 500
        6  5b 700 x 500         250     700  6a 700 x 250 for Base  6b 700 x 250 for Base

      Sheets used, before (uniform strips) and now
      Thickness  Sheet        Before  Now  Saved  Plates mm2  Leftovers mm2  Sheets mm2
      6 mm       2000 x 1000       1    1      0   1,700,000        300,000   2,000,000
      Total                        1    1      0   1,700,000        300,000   2,000,000

      """
  })
}

test "--by-gauge keeps the list's order at one setting, whatever is across" with scenarios {
  with_tool(() => {
    week = header + "Base,2,900,500,6\nWeb,2,1100,500,6\n"
    result = run_command("{shop_options} --by-gauge", input: week)
    expect result.exit_code == 0 and result.stdout == """
      6 mm, sheet 1 of 1
      Cut  Piece              Gauge  Across  Drops                  Held
        1  sheet 2000 x 1000   1100    1000  1a 1100 x 1000         1b 900 x 1000
        2  1a 1100 x 1000       500    1100  2a 1100 x 500 for Web  2b 1100 x 500 for Web
        3  1b 900 x 1000        500     900  3a 900 x 500 for Base  3b 900 x 500 for Base

      Sheets used, before (uniform strips) and now
      Thickness  Sheet        Before  Now  Saved  Plates mm2  Leftovers mm2  Sheets mm2
      6 mm       2000 x 1000       1    1      0   2,000,000              0   2,000,000
      Total                        1    1      0   2,000,000              0   2,000,000

      """
  })
}

test "--by-gauge keeps the headings of sheets that are cut alike" with scenarios {
  with_tool(() => {
    week = header + "Base,12,625,500,6\nPad,1,1200,1000,3\n"
    result = run_command("--by-gauge {shop_options}", input: week)
    expect result.exit_code == 0 and result.stdout == """
      3 mm, sheet 1 of 1
      Cut  Piece              Gauge  Across  Drops                   Held
        1  sheet 2000 x 1000   1200    1000  1a 1200 x 1000 for Pad  1b 800 x 1000 leftover

      6 mm, sheets 1 to 2 of 2, cut alike
      Cut  Piece              Gauge  Across  Drops                  Held
        1  sheet 2000 x 1000    625    1000  1a 625 x 1000          1b 1375 x 1000
        2  1b 1375 x 1000       625    1000  2a 625 x 1000          2b 750 x 1000
        3  2b 750 x 1000        625    1000  3a 625 x 1000          3b 125 x 1000 leftover
        4  1a 625 x 1000        500     625  4a 625 x 500 for Base  4b 625 x 500 for Base
        5  2a 625 x 1000        500     625  5a 625 x 500 for Base  5b 625 x 500 for Base
        6  3a 625 x 1000        500     625  6a 625 x 500 for Base  6b 625 x 500 for Base

      Sheets used, before (uniform strips) and now
      Thickness  Sheet        Before  Now  Saved  Plates mm2  Leftovers mm2  Sheets mm2
      3 mm       2000 x 1000       1    1      0   1,200,000        800,000   2,000,000
      6 mm       2000 x 1000       2    2      0   3,750,000        250,000   4,000,000
      Total                        3    3      0   4,950,000      1,050,000   6,000,000

      """
  })
}

test "--by-gauge orders an offcut's cuts, and keeps the marks and the next rack" with scenarios {
  with_tool(() => {
    write_file("rack.csv", rack_header + "1,900,300,3\n1,200,100,6\n")
    result = run_command(
      "{shop_options} --rack rack.csv --keep 200x200 --next-rack next.csv --by-gauge",
      input: header + "Lap,4,350,150,3\nTab,1,200,100,6\n",
    )
    expect result.exit_code == 0 and result.stdout == """
      3 mm, offcut 1 of 1
      Cut  Piece             Gauge  Across  Drops                 Held
        1  offcut 900 x 300    350     300  1a 350 x 300          1b 550 x 300
        2  1b 550 x 300        350     300  2a 350 x 300          2b 200 x 300 to rack
        3  1a 350 x 300        150     350  3a 350 x 150 for Lap  3b 350 x 150 for Lap
        4  2a 350 x 300        150     350  4a 350 x 150 for Lap  4b 350 x 150 for Lap

      6 mm, offcut 1 of 1
      No cuts: offcut 200 x 100 for Tab

      Sheets used, before (uniform strips) and now
      Thickness  Sheet        Before  Now  Saved  Plates mm2  Leftovers mm2  Sheets mm2  Offcuts mm2
      3 mm       2000 x 1000       1    0      1     210,000         60,000           0      270,000
      6 mm       2000 x 1000       1    0      1      20,000              0           0       20,000
      Total                        2    0      2     230,000         60,000           0      290,000

      """
    expect read_file("next.csv") == rack_header + "1,300,200,3\n"
  })
}
