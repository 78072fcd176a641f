// Cutting from the rack, and what goes on the next one.
import server/scenarios { read_file, run_command, write_file }
import ./main { header, rack_header, shear_options, shop_options, with_tool }

test "plates come from an offcut of their thickness, and take no sheet" with scenarios {
  with_tool(() => {
    write_file("week.csv", header + "Lap,2,200,100,3\n")
    write_file("rack.csv", rack_header + "1,100,400,3\n2,400,100,6\n")
    result = run_command(
      "{shear_options} --sheet {each("2000x1000", "2000x1000x3")} --rack rack.csv week.csv"
    )
    expect result.exit_code == 0 and result.stdout == """
      3 mm, offcut 1 of 1
      Cut  Piece             Gauge  Across  Drops                 Held
        1  offcut 400 x 100    200     100  1a 200 x 100 for Lap  1b 200 x 100 for Lap

      Sheets used, before (uniform strips) and now
      Thickness  Sheet        Before  Now  Saved  Plates mm2  Leftovers mm2  Sheets mm2  Offcuts mm2
      3 mm       2000 x 1000       1    0      1      40,000              0           0       40,000
      Total                        1    0      1      40,000              0           0       40,000

      """
  })
}

test "offcuts that give no plate aren't listed, and are no error" with scenarios {
  with_tool(() => {
    write_file(
      "rack.csv",
      "shelf,thickness,width,length,pieces\nfloor,3,1300,1400,1\n,,,,\ntop,6,700,1000,1\n"
        + "top,3,700,1000,0\ntop,3,700,999,4\n",
    )
    result = run_command("{shop_options} --rack rack.csv", input: header + "Base,1,1000,700,3\n")
    expect result.exit_code == 0 and result.stdout == """
      3 mm, sheet 1 of 1
      Cut  Piece              Gauge  Across  Drops                   Held
        1  sheet 2000 x 1000    700    1000  1a 700 x 1000 for Base  1b 1300 x 1000 leftover

      Sheets used, before (uniform strips) and now
      Thickness  Sheet        Before  Now  Saved  Plates mm2  Leftovers mm2  Sheets mm2  Offcuts mm2
      3 mm       2000 x 1000       1    1      0     700,000      1,300,000   2,000,000            0
      Total                        1    1      0     700,000      1,300,000   2,000,000            0

      """
  })
}

test "a leftover goes on the rack, and is cut from in the following weeks" with scenarios {
  with_tool(() => {
    first = run_command(
      "{shop_options} --keep 200x200 --next-rack rack2.csv",
      input: header + "Pad,1,1200,1000,3\n",
    )
    expect first.exit_code == 0 and first.stdout == """
      3 mm, sheet 1 of 1
      Cut  Piece              Gauge  Across  Drops                   Held
        1  sheet 2000 x 1000   1200    1000  1a 1200 x 1000 for Pad  1b 800 x 1000 to rack

      Sheets used, before (uniform strips) and now
      Thickness  Sheet        Before  Now  Saved  Plates mm2  Leftovers mm2  Sheets mm2
      3 mm       2000 x 1000       1    1      0   1,200,000        800,000   2,000,000
      Total                        1    1      0   1,200,000        800,000   2,000,000

      """
    expect read_file("rack2.csv") == rack_header + "1,1000,800,3\n"

    second = run_command(
      "{shop_options} --rack rack2.csv --keep 300x1000 --next-rack rack3.csv",
      input: header + "Base,1,1000,500,3\n",
    )
    expect second.exit_code == 0 and second.stdout == """
      3 mm, offcut 1 of 1
      Cut  Piece              Gauge  Across  Drops                   Held
        1  offcut 1000 x 800    500    1000  1a 1000 x 500 for Base  1b 1000 x 300 to rack

      Sheets used, before (uniform strips) and now
      Thickness  Sheet        Before  Now  Saved  Plates mm2  Leftovers mm2  Sheets mm2  Offcuts mm2
      3 mm       2000 x 1000       1    0      1     500,000        300,000           0      800,000
      Total                        1    0      1     500,000        300,000           0      800,000

      """
    expect read_file("rack3.csv") == rack_header + "1,1000,300,3\n"

    third = run_command("{shop_options} --rack rack3.csv", input: header + "Strip,2,1000,300,3\n")
    expect third.exit_code == 0 and third.stdout == """
      3 mm, offcut 1 of 1
      No cuts: offcut 1000 x 300 for Strip

      3 mm, sheet 1 of 1
      Cut  Piece              Gauge  Across  Drops                    Held
        1  sheet 2000 x 1000    300    1000  1a 300 x 1000 for Strip  1b 1700 x 1000 leftover

      Sheets used, before (uniform strips) and now
      Thickness  Sheet        Before  Now  Saved  Plates mm2  Leftovers mm2  Sheets mm2  Offcuts mm2
      3 mm       2000 x 1000       1    1      0     600,000      1,700,000   2,000,000      300,000
      Total                        1    1      0     600,000      1,700,000   2,000,000      300,000

      """
  })
}

test "untouched offcuts stay on the rack, however small and of any thickness" with scenarios {
  with_tool(() => {
    write_file(
      "rack.csv",
      rack_header + "1,45,90,10\n1,300,50,1.60\n1,1000,1000,1.6\n1,120,60,6\n2,50,300,1.6\n",
    )

    // It's longer than the new one.
    write_file("next.csv", rack_header + "1,900,900,6\n".repeat(9))
    result = run_command(
      "{shop_options} --rack rack.csv --keep 200x200 --next-rack next.csv",
      input: header + "Tee,1,100,60,6\nTab,4,150,50,1.6\n",
    )
    expect result.exit_code == 0 and result.stdout == """
      1.6 mm, offcuts 1 to 2 of 2, cut alike
      Cut  Piece            Gauge  Across  Drops                Held
        1  offcut 300 x 50    150      50  1a 150 x 50 for Tab  1b 150 x 50 for Tab

      6 mm, offcut 1 of 1
      Cut  Piece            Gauge  Across  Drops                Held
        1  offcut 120 x 60     20      60  1a 20 x 60 leftover  1b 100 x 60 for Tee

      Sheets used, before (uniform strips) and now
      Thickness  Sheet        Before  Now  Saved  Plates mm2  Leftovers mm2  Sheets mm2  Offcuts mm2
      1.6 mm     2000 x 1000       1    0      1      30,000              0           0       30,000
      6 mm       2000 x 1000       1    0      1       6,000          1,200           0        7,200
      Total                        2    0      2      36,000          1,200           0       37,200

      """
    expect read_file("next.csv") == rack_header + "1,1000,1000,1.6\n1,300,50,1.6\n1,90,45,10\n"
  })
}

test "a week with no plates passes the rack on, with one row for each size" with scenarios {
  with_tool(() => {
    write_file("rack.csv", rack_header + "1,100,400,3\n1,400,100,3.0\n")
    result = run_command(
      "{shop_options} --rack rack.csv --keep 500x500 --next-rack next.csv",
      input: header,
    )
    expect result.exit_code == 0 and result.stdout == """
      Sheets used, before (uniform strips) and now
      Thickness  Sheet  Before  Now  Saved  Plates mm2  Leftovers mm2  Sheets mm2  Offcuts mm2
      Total                  0    0      0           0              0           0            0

      """
    expect read_file("next.csv") == rack_header + "2,400,100,3\n"
  })
}

test "a piece that gives no plate stays whole, and goes on the rack" with scenarios {
  with_tool(() => {
    result = run_command(
      "{shop_options} --keep 300x200 --next-rack next.csv",
      input: header + "Lap,4,250,150,3\nPad,2,400,400,3\nButt,4,700,200,3\n",
    )
    expect result.exit_code == 0 and result.stdout == """
      3 mm, sheet 1 of 1
      Cut  Piece              Gauge  Across  Drops                  Held
        1  sheet 2000 x 1000   1200    1000  1a 1200 x 1000         1b 800 x 1000 to rack
        2  1a 1200 x 1000       400    1000  2a 400 x 1000          2b 800 x 1000
        3  2a 400 x 1000        400     400  3a 400 x 400 for Pad   3b 400 x 600
        4  3b 400 x 600         400     400  4a 400 x 400 for Pad   4b 400 x 200 to rack
        5  2b 800 x 1000        700     800  5a 800 x 700           5b 800 x 300
        6  5a 800 x 700         200     700  6a 200 x 700 for Butt  6b 600 x 700
        7  6b 600 x 700         200     700  7a 200 x 700 for Butt  7b 400 x 700
        8  7b 400 x 700         200     700  8a 200 x 700 for Butt  8b 200 x 700 for Butt
        9  5b 800 x 300         250     300  9a 250 x 300           9b 550 x 300
       10  9a 250 x 300         150     250  10a 250 x 150 for Lap  10b 250 x 150 for Lap
       11  9b 550 x 300         250     300  11a 250 x 300          11b 300 x 300 to rack
       12  11a 250 x 300        150     250  12a 250 x 150 for Lap  12b 250 x 150 for Lap

      Sheets used, before (uniform strips) and now
      Thickness  Sheet        Before  Now  Saved  Plates mm2  Leftovers mm2  Sheets mm2
      3 mm       2000 x 1000       1    1      0   1,030,000        970,000   2,000,000
      Total                        1    1      0   1,030,000        970,000   2,000,000

      """
    expect read_file("next.csv") == rack_header + "1,1000,800,3\n1,400,200,3\n1,300,300,3\n"

    week = header + "Tee,5,350,125,3\nBar,3,400,60,3\n"
    expect run_command(shop_options, input: week).stdout.contains(" 195 x 400 leftover")
  })
}

test "a piece of an offcut that gives no plate stays whole too" with scenarios {
  with_tool(() => {
    write_file("rack.csv", rack_header + "1,650,1000,5\n")
    result = run_command(
      "{shop_options} --rack rack.csv --keep 250x225 --next-rack next.csv {each("", "--by-gauge")}",
      input: header + "A,2,400,225,5\nB,1,550,175,5\nC,5,250,100,5\nD,3,200,300,5\n",
    )
    expect result.exit_code == 0 and result.stdout.contains(" 225 x 250 to rack")
    expect read_file("next.csv") == rack_header + "1,250,225,5\n"
  })
}
