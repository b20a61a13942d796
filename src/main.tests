// The command line, its files and its exit codes.
import server/scenarios { CommandResult, read_file, run_command, write_file }
import ./runs {
  expect_refusal, expect_table, instructions, refusal, ring_by_ring_instructions, saved_files,
  with_tool,
}

const cup = """
  wall 8
  blocks 12
  thickness 20
  board 60 oak
  board 20
  point 50 0
  point 50 38
  """

const cup_table = """
  Bowl   100.0 mm across, 38.0 high, wall 8.0, margin 3.0
  Blank  3 rings of 12 blocks, 20.0 thick
  Saw    15° off square at both ends, kerf 3.0

  Ring  From    To  Inner  Outer  Width  Long edge  Short edge  Strip  Board
     1  -3.0  17.0  solid   53.0   53.2       28.5         0.0    226  60.0 oak
     2  17.0  37.0   39.0   53.0   15.6       28.5        20.1    337  20.0
     3  37.0  57.0   39.0   53.0   15.6       28.5        20.1    337  20.0

  {instructions}

  Board     Length
  20.0         674
  60.0 oak     226

  That is 900 mm of strip in all. Flipping saves 249 mm.

  """

// The machine has the cup's design in a file named cup.
fn with_cup(scene: fn()) {
  with_tool(() => {
    write_file("cup", cup)
    scene()
  })
}

test "the table is printed for a file or for standard input" with scenarios {
  with_cup(() => {
    expect run_command("cup") == CommandResult { stdout: cup_table }
    expect run_command("-", input: cup) == CommandResult { stdout: cup_table }
  })
}

test "a board with a thickness brings the wider table, even if no ring uses it" with scenarios {
  table = """
    Bowl   100.0 mm across, 38.0 high, wall 8.0, margin 3.0
    Blank  3 rings, 60.0 high
    Saw    each ring's Angle off square at both ends, kerf 3.0

    Ring  From    To  Thick  Blocks  Angle  Inner  Outer  Width  Long edge  Short edge  Strip  Board
       1  -3.0  17.0   20.0      12    15°  solid   53.0   53.2       28.5         0.0    226  60.0 oak
       2  17.0  37.0   20.0      12    15°   39.0   53.0   15.6       28.5        20.1    337  20.0
       3  37.0  57.0   20.0      12    15°   39.0   53.0   15.6       28.5        20.1    337  20.0

    {ring_by_ring_instructions}

    Board     Length
    20.0         674
    60.0 oak     226

    That is 900 mm of strip in all. Flipping saves 249 mm.

    """
  expect_table("{cup}\nboard 18x6", table)
}

test "a ring for just the margin over the rim is narrower than the rest" with scenarios {
  bowl = """
    wall 8
    margin 3
    blocks 12
    kerf 3
    thickness 20
    board 12
    board 20
    board 60
    point 50 0
    point 50 34.1
    """
  table = """
    Bowl   100.0 mm across, 34.1 high, wall 8.0, margin 3.0
    Blank  3 rings of 12 blocks, 20.0 thick
    Saw    15° off square at both ends, kerf 3.0

    Ring  From    To  Inner  Outer  Width  Long edge  Short edge  Strip  Board
       1  -3.0  17.0  solid   53.0   53.2       28.5         0.0    226  60.0
       2  17.0  37.0   39.0   53.0   15.6       28.5        20.1    337  20.0
       3  37.0  57.0   41.2   50.8   11.2       27.3        21.3    335  12.0

    {instructions}

    Board  Length
    12.0      335
    20.0      337
    60.0      226

    That is 898 mm of strip in all. Flipping saves 236 mm.

    """
  expect_table(bowl, table)
}

test "boards that are too narrow give no table" with scenarios {
  message = "no board is wide enough: ring 1 needs one of 53.2 mm"
  expect_refusal(cup.replace("60 oak", "53 oak"), 1, message)
}

test "of several rings that have no board, a plain design is told of the widest" with scenarios {
  bowl = "wall 8\nmargin 3\nblocks 12\nkerf 3\nthickness 20\nboard 10\n"
    + "point 20 0\ncorner 20 25\npoint 120 30\n"
  expect_refusal(bowl, 1, "no board is wide enough: ring 2 needs one of 114.5 mm")
}

test "boards that are too thin give no table, and each ring says what it needs" with scenarios {
  message = """
    no board suits 3 rings:
      ring 1 needs one 53.2 mm wide and 20.0 thick
      ring 2 needs one 15.6 mm wide and 20.0 thick
      ring 3 needs one 15.6 mm wide and 20.0 thick
    """
  expect_refusal(cup.replace("60 oak", "60x19 oak").replace("board 20", "board 15"), 1, message)
}

test "a wood that is too narrow, or isn't listed, gives no table" with scenarios {
  expect_refusal(
    "{cup}\nboard 20 red elm\nwood red elm",
    1,
    "no board suits 1 ring:\n  ring 1 needs one 53.2 mm wide and 20.0 thick, of red elm",
  )
  expect_refusal("{cup}\nwood elm", 2, "line 8: no board is named \"elm\"")
}

test "a ring above the top makes a bad design, with no table and no files" with scenarios {
  expect_refusal("{cup}\nring 3-4 wood oak", 2, "line 8: the bowl has only 3 rings")
}

test "a design that can't be read is refused" with scenarios {
  with_tool(() => {
    write_file("binary", [u8(255)])
    expect run_command("binary") == refusal(2, "the design isn't UTF-8 text")
    expect run_command("absent") == refusal(2, "\"absent\": no such file or folder")
  })

  expect_refusal("\nblocks 2", 2, "line 2: blocks takes one whole number, from 3 to 360")
  no_wall = "the design needs a wall line, with one length, from 0.1 to 10000 mm"
  expect_refusal(cup.replace("wall", "#"), 2, no_wall)
}

test "a number after a board's width is refused, with no table and no files" with scenarios {
  (boards, line) =
    each(("board 90 30 50", 4), ("board 90 oak\nboard 1 1/2 oak", 5), ("board 90 19.5 maple", 4))
  bowl = "wall 8\nblocks 12\nthickness 19\n{boards}\npoint 40 0\npoint 60 40\n"
  advice = "a board takes one width, and each board needs its own line"
  expect_refusal(bowl, 2, "line {line}: a name can't begin with a number: {advice}")
}

test "a lumber grade that would start a comment is refused, with no table and no files"
    with scenarios {
  bowl = "wall 8\nblocks 12\nthickness 19\npoint 50 0\npoint 50 30\n"
    + "board 90 pine #2\nboard 100 pine #1\nring 2 wood pine #1\n"
  advice = "write a grade as no. 2, or put a space after the # of a comment"
  expect_refusal(bowl, 2, "line 6: # starts a comment, so it can't be part of a name: {advice}")
}

test "a board's name may have digits in it" with scenarios {
  boards = "board 30 2x4 offcut\nboard 90 oak 2"
  bowl = "wall 8\nblocks 12\nthickness 19\n{boards}\npoint 40 0\npoint 55 40\n"
  table = """
    Bowl   110.0 mm across, 40.0 high, wall 8.0, margin 3.0
    Blank  3 rings of 12 blocks, 19.0 thick
    Saw    15° off square at both ends, kerf 3.0

    Ring  From    To  Inner  Outer  Width  Long edge  Short edge  Strip  Board
       1  -3.0  16.0  solid   49.3   49.5       26.5         0.0    213  90.0 oak 2
       2  16.0  35.0   34.2   56.4   23.6       30.3        17.7    335  30.0 2x4 offcut
       3  35.0  54.0   41.3   58.0   18.2       31.1        21.3    360  30.0 2x4 offcut

    {instructions}

    Board            Length
    30.0 2x4 offcut     695
    90.0 oak 2          213

    That is 908 mm of strip in all. Flipping saves 269 mm.

    """
  expect_table(bowl, table)
}

test "--out saves the plan in a folder, in place of an earlier one" with scenarios {
  with_cup(() => {
    expect run_command("- --out plans/cup", input: cup.replace("38", "70")).exit_code == 0
    expect run_command("cup --out plans/cup") == CommandResult { stdout: cup_table }
    made = plan.make(design_file.parse(cup))
    expect read_file("plans/cup/table.txt") == cup_table
    expect read_file("plans/cup/section.svg") == section.svg(made)
    expect read_file("plans/cup/circles.svg") == circles.svg(made)
  })
}

test "a bottle with a solid neck is printed and saved" with scenarios {
  bowl = """
    wall 8
    blocks 7
    thickness 20
    board 30 ash
    board 60 elm
    point 41 0
    corner 41 50
    corner 6 56
    point 6 90
    """
  table = """
    Bowl   82.0 mm across, 90.0 high, wall 8.0, margin 3.0
    Blank  5 rings of 7 blocks, 20.0 thick
    Saw    25.7143° (exactly 180°/7) off square at both ends, kerf 3.0

    Ring  From    To  Inner  Outer  Width  Long edge  Short edge  Strip  Board
       1  -3.0  17.0  solid   44.0   44.1       42.4         0.0    197  60.0 elm
       2  17.0  37.0   30.0   44.0   17.0       42.4        26.0    275  30.0 ash
       3  37.0  57.0  solid   44.0   44.1       42.4         0.0    197  60.0 elm
       4  57.0  77.0  solid   18.0   18.1       17.4         0.0     97  30.0 ash
       5  77.0  97.0  solid    9.0    9.1        8.7         0.0     62  30.0 ash

    {instructions}

    Board     Length
    30.0 ash     434
    60.0 elm     394

    That is 828 mm of strip in all. Flipping saves 381 mm.

    """
  with_tool(() => {
    write_file("bottle.bowl", bowl)
    expect run_command("bottle.bowl --out plans/bottle") == CommandResult { stdout: table }
    made = plan.make(design_file.parse(bowl))
    expect saved_files("plans/bottle") == [table, section.svg(made), circles.svg(made)]
  })
}

test "the warning of a thin brim is both printed and saved" with scenarios {
  note = "Note   The rim is cut off level, which leaves the brim thinner than the wall."
  with_tool(() => {
    outcome = run_command("- --out plan", input: "{cup}\npoint 80 38")
    expect outcome.exit_code == 0 and outcome.stderr == ""
    expect outcome.stdout.contains(", kerf 3.0\n{note}\n\nRing ")
    expect read_file("plan/table.txt") == outcome.stdout
  })
}

test "nothing is saved if there's no plan" with scenarios {
  with_tool(() => {
    expect run_command("- --out plan", input: cup.replace("60 oak", "53 oak")).exit_code == 1
    expect read_file("plan/table.txt") is none and read_file("plan/section.svg") is none
  })
}

test "the design is never overwritten" with scenarios {
  with_tool(() => {
    write_file("table.txt", cup)
    expect run_command("table.txt --out .")
      == refusal(2, "saving table.txt would overwrite the design")
    expect read_file("table.txt") == cup
    expect read_file("section.svg") is none and read_file("circles.svg") is none
  })
}

test "no file that holds the design is overwritten, however the design arrived" with scenarios {
  name = each("table.txt", "section.svg", "circles.svg")
  given = each("-", "cup")  // Like a pipe's name, neither leads to the file that is at risk.
  with_cup(() => {
    write_file(name, cup)
    expect run_command("{given} --out .", input: cup)
      == refusal(2, "saving {name} would overwrite the design")
    expect read_file(name) == cup

    // Any other file is replaced, even one of the same size.
    write_file(name, "x".repeat(cup.size))
    expect run_command("{given} --out .", input: cup) == CommandResult { stdout: cup_table }
  })
}

test "a plan that can't be saved is reported" with scenarios {
  with_cup(() => {
    outcome = run_command("cup --out cup")
    expect outcome.exit_code == 3 and outcome.stdout == ""
    expect outcome.stderr.starts_with("bowlplan: the plan wasn't saved in full")
  })
}

test "whatever fails, each file is whole, and a run that succeeds has saved them all"
    with scenarios {
  dish = cup.replace("38", "1")
  with_tool(() => {
    expect run_command("- --out plan", input: dish).exit_code == 0
    later = saved_files("plan")
    expect run_command("- --out plan", input: dish.replace("50", "40")).exit_code == 0
    earlier = saved_files("plan")

    outcome = simulate(() => run_command("- --out plan", input: dish))
    if outcome.exit_code == 0 { expect saved_files("plan") == later }
    for index, saved in saved_files("plan") {
      expect earlier[index] != later[index]
      expect saved == earlier[index] or saved == later[index]
    }

    // Running again puts right any mix of the two plans.
    expect run_command("- --out plan", input: dish).exit_code == 0
    expect saved_files("plan") == later
  })
}
