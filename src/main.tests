// These tests run the real main on a simulated machine.
import server/scenarios { CommandResult, run_command, start_command, write_file }
import ./helpers { run_on, without_warnings }
import ./samples { LineEnd, crossed_thirds, eleven_fifths, meantone_at_415, werckmeister }

fn with_tool(scene: fn()) {
  scenarios.run(main, autostart: false, files: [("meantone", meantone_at_415)], scene)
}

test "wishes come from a file or from standard input" with scenarios {
  with_tool(() => {
    result = run_command("meantone")
    expect result.exit_code == 0 and result.stderr == ""
    expect result.stdout.contains("\nG     5^(1/4)          696.58  371.19\n")
    expect result.stdout.contains("\nThe worst intervals:\n  Fifth, 35.68 cents wide")
    expect run_command("", input: meantone_at_415) == result
    expect run_command("-", input: meantone_at_415) == result
  })
}

const readme: [u8] = embed "../README.md"
const example: [u8] = embed "../examples/werckmeister.txt"

// Text as README.md shows it, in an indented block between blank lines.
fn as_block(text: Str) -> Text {
  "\n\n{text.lines().map(line => if line.is_empty() { "\n" } else { "    {line}\n" }).join("")}\n"
}

test "the example in README.md runs as shown" with scenarios {
  with_tool(() => {
    expect readme.contains(as_block(example.utf8_lossy()))
    expect readme.contains(as_block(run_command("", input: example).stdout))
  })
}

test "free notes aren't a failure" with scenarios {
  with_tool(() => {
    result = run_command("")
    expect result.exit_code == 0
    expect result.stdout.contains("don't tie them to A: C C# D Eb E F F# G G# Bb B\n")
  })
}

test "if C is free, the report is from the reference, and ranks no free interval" with scenarios {
  with_tool(() => {
    write_file("wishes.txt", "pure C-G D-A-E\npitch E 330\n")
    result = run_command("wishes.txt")
    expect result.exit_code == 0 and result.stderr == ""
    expect result.stdout == """
      E is 330 Hz. Exact forms and cents are from E.

      Note  Exact form               Cents      Hz
      C     free
      C#    free
      D     2^3 * 3^-2             -203.91  293.33
      Eb    free
      E     1                         0.00  330.00
      F     free
      F#    free
      G     free, at C * 2^-1 * 3
      G#    free
      A     2^2 * 3^-1              498.04  440.00
      Bb    free
      B     free

      Free, since the wishes don't tie them to E: C C# Eb F F# G G# Bb B

      Cents from pure, where + is wide and - is narrow:

      From  Fifth  Major third  Minor third
      Eb     free         free         free
      Bb     free         free         free
      F      free         free         free
      C      pure         free         free
      G      free         free         free
      D      pure         free         free
      A      pure         free         free
      E      free         free         free
      B      free         free         free
      F#     free         free         free
      C#     free         free         free
      G#     free         free         free

      Twelve fifths make exactly seven octaves, so together they're
      23.46 cents narrow (the Pythagorean comma). Each one's part of that:
        pure:
          C-G D-A A-E
        free, but together 23.46 cents narrow (the Pythagorean comma):
          Eb-Bb Bb-F F-C G-D E-B B-F# F#-C# C#-G# G#-Eb

      The worst intervals, of those that aren't free:
        none

      """
  })
}

test "the report tells wide, narrow, tiny, shared and free errors apart" with scenarios {
  with_tool(() => {
    input = """
      pure C-G=40/27 A-E=243/160 G-D=3000000001/2000000000
      equal F-A-C#-F
      equal Eb-Bb B-F#
      pitch A 415

      """

    result = run_command("", input: input)
    expect result.exit_code == 0 and result.stderr == ""
    expect result.stdout == """
      A is 415 Hz. Exact forms and cents are from A.

      Note  Exact form                                         Cents      Hz
      C     free
      C#    2^(-2/3)                                         -800.00  261.43
      D     free, at C * 2^-8 * 3^-3 * 5^-8 * 7589 * 395309
      Eb    free
      E     2^-6 * 3^5 * 5^-1                                -476.54  315.14
      F     2^(-1/3)                                         -400.00  329.39
      F#    free
      G     free, at C * 2^3 * 3^-3 * 5
      G#    free
      A     1                                                   0.00  415.00
      Bb    free
      B     free

      Free, since the wishes don't tie them to A: C D Eb F# G G# Bb B

      Cents from pure, where + is wide and - is narrow:

      From   Fifth  Major third  Minor third
      Eb      free         free         free
      Bb      free         free         free
      F       free       +13.69         free
      C     -21.51         free         free
      G      <0.01         free         free
      D       free         free         free
      A     +21.51       +13.69         free
      E       free         free         free
      B       free         free         free
      F#      free         free         free
      C#      free       +13.69        +7.82
      G#      free         free         free

      Twelve fifths make exactly seven octaves, so together they're
      23.46 cents narrow (the Pythagorean comma). Each one's part of that:
        21.51 cents narrow (the syntonic comma):
          C-G
        21.51 cents wide (the syntonic comma):
          A-E
        under 0.01 cents off (a factor of 2^-9 * 3^-1 * 5^-9 * 7589 * 395309):
          G-D
        free, but together 23.46 cents narrow (a factor of 2^28 * 3^-11 * 5^9 * 7589^-1 * 395309^-1):
          Eb-Bb Bb-F F-C D-A E-B B-F# F#-C# C#-G# G#-Eb

      The errors that you asked to share:
        line 2: each 13.69 cents wide (1/3 of the diesis)
        line 3: free

      The worst intervals, of those that aren't free:
        Fifth, 21.51 cents narrow (the syntonic comma):
          C-G
        Fifth, 21.51 cents wide (the syntonic comma):
          A-E
        Major third, 13.69 cents wide (1/3 of the diesis):
          F-A A-C# C#-F
        Minor third, 7.82 cents wide (1/3 of the Pythagorean comma):
          C#-E

      """
  })
}

test "wishes that can't all hold give no tuning, and exit with 1" with scenarios {
  with_tool(() => {
    result = run_command("", input: "pure F-C-G-D-A-E\npure C-E\n")
    expect result.exit_code == 1 and result.stderr == ""
    expect result.stdout == """
      These wishes form a circle, and can't all hold:

        line 1  pure  C-G=3/2
        line 1  pure  G-D=3/2
        line 1  pure  D-A=3/2
        line 1  pure  A-E=3/2
        line 2  pure  C-E=5/4

      If the others hold, C-E=5/4 on line 2 misses being pure.
      Compared with that, it's 21.51 cents wide (the syntonic comma).
      Giving up any one of them breaks this circle.

      """
  })
}

test "a circle is in her own spelling, and may need part of an equal line" with scenarios {
  with_tool(() => {
    result = run_command("", input: "pure Db-F-A\nequal Db-F A-Db\npure C-G\n")
    expect result.exit_code == 1 and result.stderr == ""
    expect result.stdout == """
      These wishes form a circle, and can't all hold:

        line 1  pure   Db-F=5/4
        line 1  pure   F-A=5/4
        line 2  equal  Db-F=5/4
        line 2  equal  A-Db=5/4

      If the others hold, A-Db=5/4 on line 2 misses its share of the error.
      Compared with that, it's 41.06 cents wide (the diesis).
      Giving up any one of them breaks this circle.

      """
  })
}

test "a sheet whose lines end in CR alone gets the same answer" with scenarios {
  with_tool(() => {
    sheet_text = "# St Anne's\npure F-C-G-D-A-E\npure C-E\n"
    result = run_command("", input: sheet_text.replace("\n", "\r"))
    expect result.exit_code == 1
    expect result == run_command("", input: sheet_text)
  })
}

test "a no-break space between two intervals is a space" with scenarios {
  with_tool(() => {
    result = run_command("", input: "pure C-G\u{a0}F-A\n")
    expect result.exit_code == 0
    expect result == run_command("", input: "pure C-G F-A\n")
  })
}

test "two sheets that were saved by a word processor can be joined" with scenarios {
  with_tool(() => {
    first = "\u{feff}equal\u{a0}Eb-Bb-F-C-G-D-A-E-B-F#-C#-G#\u{a0}# meantone – as at St Mary’s\n"
    second = "\u{feff}pure\u{2003}C-E\npitch\u{3000}A\u{202f}415\n"
    expect run_command("", input: first + second) == run_command("meantone")
  })
}

test "a comment that was saved as Windows-1252 is still a comment" with scenarios {
  with_tool(() => {
    line = concat(["pure C-G # caf", [0xe9]])
    expect run_command("", input: line) == run_command("", input: "pure C-G")
    expect run_command("", input: concat([line, "\npitch A 415"]))
      == run_command("", input: "pure C-G\npitch A 415")
  })
}

// Part of a comment. The last two are what's left of a line end that has lost a byte.
type Piece = byte(u8) | char(Char) | head(LineEnd) | tail(LineEnd)

// Joins the pieces, but for any that would end the line.
fn comment_of(pieces: [Piece]) -> List<u8> {
  var comment = List<u8>()
  for piece in pieces {
    longer = match piece {
      :byte(byte) => concat([comment, [byte]])
      :char(char) => concat([comment, "{char}"])
      :head(end) => concat([comment, end.characters.bytes[..end.characters.size - 1]])
      :tail(end) => concat([comment, end.characters.bytes[1..]])
    }

    if not LineEnd.all.any(end => longer.contains(end.characters)) { comment = longer }
  }

  comment
}

// Rule 7. No comment here can look like a sharp.
test "whatever bytes the comments hold, a tuning, a circle or a mistake stays the same" (
  comments: [(List<Piece>, LineEnd); 4],
) with scenarios {
  last_line = each("pure C-E #:", "pure C-E-G#-C #:", "pure C-H #")
  var plain = List<u8>(), commented = List<u8>()
  for at, line in ["#", "equal C-G D-A C-F-Bb #", "pitch A 415 #", last_line] {
    (pieces, end) = comments[at]
    plain.extend("{line}\n")
    commented.append(concat([line, comment_of(pieces), end.characters]))
  }

  with_tool(() => {
    expect run_command("--meter", input: commented) == run_command("--meter", input: plain)
  })
}

fn refusal(message: Str) -> CommandResult {
  CommandResult { exit_code: 2, stderr: "temper: {message}\n" }
}

test "input that can't be used exits with 2" with scenarios {
  with_tool(() => {
    expect run_command("x") == refusal("\"x\": no such file or folder")
    expect run_command("", input: [0xff]) == refusal("line 1: the wishes aren't UTF-8 text")
    expect run_command("", input: "pure C-G\npure C-H")
      == refusal("line 2: 'H' isn't a note, such as C, F# or Bb")
    expect run_command("meantone meantone").exit_code == 2
  })
}

test "a missing file is refused, even if there are wishes on standard input" with scenarios {
  with_tool(() => {
    expect run_command("--meter missing.txt", input: "pure C-G\n")
      == refusal("\"missing.txt\": no such file or folder")
  })
}

test "only the first mistake is told, and every kind of line end counts" with scenarios {
  with_tool(() => {
    expect run_command("", input: "# plan\r\n\rpure C-G\u{85}pure G#-Ab\npure C-H\n")
      == refusal("line 4: G#-Ab names one key twice, and octaves are always pure")
    expect run_command("", input: "pure E-F# C-G #\n")
      == refusal("line 1: E-F# has several pure ratios, so say which, as in C-D=9/8")
  })
}

test "a refusal names a character that may look like another" with scenarios {
  with_tool(() => {
    expect run_command("", input: "pure C-E\npure\u{a0}C–G # é\n")
      == refusal("line 2: 'C–G' isn't an interval, such as C-G or C-D=9/8 (the line has U+2013)")
  })
}

test "a space before a sharp is a mistake in the sheet" with scenarios {
  with_tool(() => {
    advice = "the # after 'A-C' looks like a sharp, so remove the space before it, or the comment"
    expect run_command("", input: "{eleven_fifths}pure A-C # \n") == refusal("line 2: {advice}")
    expect run_command("--beats", input: "pure A-C\u{2009}#-F\n") == refusal("line 1: {advice}")
  })
}

test "a ratio on the wrong keys is a mistake in the sheet" with scenarios {
  with_tool(() => {
    expect run_command("", input: "pure C-E=6/5\n") == refusal(
      "line 1: in C-E=6/5, the ratio is half a semitone or more from the step up between those keys"
    )
  })
}

test "what follows from ratios that suit their keys may be any size" with scenarios {
  with_tool(() => {
    result = run_command("", input: crossed_thirds)
    expect result.exit_code == 0
    expect result.stdout.contains("\nC#    2 * 3^3 * 5^-1 * 11^-1  -31.77  264.00\n")
    expect result.stdout.contains("\nC     -80.54       -70.67      -111.73\n")
  })
}

test "a sheet that's cut short in its pitch is solved as it stands" with scenarios {
  with_tool(() => {
    result = run_command("", input: "{werckmeister}pitch A 44")
    expect result.exit_code == 0 and result.stderr == ""
    expect without_warnings(result.stdout) == """
      A is 44 Hz. Exact forms and cents are from C.

      Note  Exact form         Cents     Hz
      C     1                   0.00  26.34
      C#    2^8 * 3^-5         90.22  27.75
      D     2^(13/2) * 3^-4   192.18  29.43
      Eb    2^5 * 3^-3        294.13  31.22
      E     2^(33/4) * 3^-5   390.22  33.00
      F     2^2 * 3^-1        498.04  35.12
      F#    2^10 * 3^-6       588.27  37.00
      G     2^(15/4) * 3^-2   696.09  39.38
      G#    2^7 * 3^-4        792.18  41.62
      A     2^(41/4) * 3^-6   888.27  44.00
      Bb    2^4 * 3^-2        996.09  46.83
      B     2^(29/4) * 3^-4  1092.18  49.50

      Cents from pure, where + is wide and - is narrow:

      From  Fifth  Major third  Minor third
      Eb     pure       +15.64       -21.51
      Bb     pure        +9.78       -21.51
      F      pure        +3.91       -21.51
      C     -5.87        +3.91       -21.51
      G     -5.87        +9.78       -15.64
      D     -5.87        +9.78        -9.78
      A      pure       +15.64        -3.91
      E      pure       +15.64        -9.78
      B     -5.87       +15.64       -15.64
      F#     pure       +21.51       -15.64
      C#     pure       +21.51       -15.64
      G#     pure       +21.51       -15.64

      Twelve fifths make exactly seven octaves, so together they're
      23.46 cents narrow (the Pythagorean comma). Each one's part of that:
        5.87 cents narrow (1/4 of the Pythagorean comma):
          C-G G-D D-A B-F#
        pure:
          Eb-Bb Bb-F F-C A-E E-B F#-C# C#-G# G#-Eb

      The errors that you asked to share:
        line 1: each 5.87 cents narrow (1/4 of the Pythagorean comma)

      The worst intervals:
        Fifth, 5.87 cents narrow (1/4 of the Pythagorean comma):
          C-G G-D D-A B-F#
        Major third, 21.51 cents wide (the syntonic comma):
          F#-Bb C#-F G#-C
        Minor third, 21.51 cents narrow (the syntonic comma):
          Eb-F# Bb-C# F-G# C-Eb

      """
  })
}

test "--beats prints the tuner's sheet in place of the report" with scenarios {
  with_tool(() => {
    result = run_command("--beats meantone")
    expect result == CommandResult { stdout: run_on(steps.report, meantone_at_415) }
    expect result.stdout.contains("\n\nSet A to 415.00 Hz\nSet F from A, 5/4: pure\n")
    expect run_command("meantone --beats") == result
    expect run_command("--beats", input: meantone_at_415) == result
  })
}

test "--beats reads Kirnberger III from -, with mixed line ends and signs" with scenarios {
  with_tool(() => {
    input = "# Kirnberger III\requal C-G-D-A-E\u{2028}pure C-E E-B-F♯ # sharps\r\n"
      + "pure D♭-A♭-E♭-B♭-F-C\u{c}pitch C 256"
    result = run_command("--beats -", input: input)
    expect result.exit_code == 0 and result.stderr == ""
    expect result.stdout == """
      Notes are in the octave from middle C. Beats are per second.

      Set C to 256.00 Hz
      Set F from C, 4/3: pure
      Set Bb from F, 4/3: pure
      Set Eb from Bb, 3/2: pure
      Set G# from Eb, 4/3: pure
      Set C# from G#, 3/2: pure
      Set E from C, 5/4: pure
      Set B from E, 3/2: pure
      Set F# from B, 4/3: pure
        check with C#, 4/3: 1.22 beats (wide)
      Set G from C, 3/2: lower to 2.38 beats (narrow)
        check with E, 6/5: 5.95 beats (narrow)
        check with B, 5/4: 5.95 beats (wide)
      Set D from G, 4/3: lower to 3.56 beats (wide)
        check with F, 6/5: 10.63 beats (narrow)
        check with B, 5/3: 8.92 beats (wide)
        check with F#, 5/4: 8.92 beats (wide)
      Set A from D, 3/2: lower to 2.66 beats (narrow)
        check with C, 5/3: 3.98 beats (wide)
        check with F, 5/4: 5.31 beats (wide)
        check with E, 4/3: 3.98 beats (wide)

      """
  })
}

test "--meter prints the offsets in place of the report" with scenarios {
  with_tool(() => {
    result = run_command("--meter meantone")
    expect result == CommandResult { stdout: run_on(meter.report, meantone_at_415) }
    expect result.stdout.starts_with("Set the meter to A = 415.00 Hz. ")
    expect run_command("meantone --meter") == result
    expect run_command("--meter", input: meantone_at_415) == result
  })
}

test "free notes aren't a failure with --meter, even if A is one" with scenarios {
  with_tool(() => {
    result = run_command("--meter", input: each("", "pitch C 256"))
    expect result.exit_code == 0 and result.stderr == ""
    expect result.stdout.ends_with(" free\n")
  })
}

test "--meter and --beats are refused together, whatever the sheet says" with scenarios {
  with_tool(() => {
    input = each(meantone_at_415, "pure C-E-G#-C\n", "pure C-H\n")
    result = run_command(each("--meter --beats", "--beats --meter"), input: input)
    expect result.exit_code == 2 and result.stdout == ""
    expect result.stderr.contains("--meter and --beats can't be given together")
  })
}

test "a circle or a mistake gets the same answer with --beats or --meter" with scenarios {
  with_tool(() => {
    (input, exit_code) = each(
      ("pure F-C-G-D-A-E\npure C-E\n", 1),
      ("pure C-G-D-A-E\npure C-E\n", 1),
      ("pure C-E=6/5\n", 2),
      ("{meantone_at_415}pure C-H\n", 2),
    )

    result = run_command(each("--beats", "--meter"), input: input)
    expect result.exit_code == exit_code
    expect result == run_command("", input: input)
  })
}

test "the help shows how to write wishes" with scenarios {
  with_tool(() => {
    result = run_command(each("--help", "-h"))
    expect result.exit_code == 0 and result.stderr == ""
    expect result.stdout == """
      usage: temper [options] [FILE]
      Solves a twelve-note tuning from the wishes in FILE, or on standard input. For example:

      pure C-E          # a pure major third, 5/4
      pure C-Bb=7/4     # seconds, sevenths and tritones need a ratio
      equal C-G-D-A-E   # four fifths that share the error equally
      pitch A 415       # the note that's tuned first, by default A 440
        --beats  print the tuner's order of work, with beat rates, in place of the report
        --meter  print the offsets for an electronic tuner, in place of the report
        -h, --help

      """
  })
}

test "a reader that goes away ends the tool with 141" with scenarios {
  with_tool(() => {
    process = start_command(each("meantone", "--beats meantone", "--meter meantone", "--help"))
    process.close_output()
    expect process.wait_for_exit(1m) == 141
  })
}
