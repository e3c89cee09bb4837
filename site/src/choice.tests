import codec
import sha256
import ./helpers { charted, drafted, made_code }

test "a choice's code reads back" (choice: Choice) {
  expect Choice.from_code(choice.code()) == some(choice)
}

test "a code that names no puzzle isn't read" {
  expect Choice.from_code(each("", "0", "25", "r", "r-1", "r1000000", "2027-02-30", "moon")) is none
}

expect Choice.level(23).next_level() == some(Choice.level(24))
expect Choice.level(24).next_level() is none
expect Choice.random(3).next_level() is none

test "each day has its own puzzle" {
  monday = Choice.from_code("2027-03-01")?.puzzle()
  expect monday is not none and monday == Choice.from_code("2027-03-01")?.puzzle()
  expect monday != Choice.from_code("2027-03-02")?.puzzle()
}

test "a level's link opens that level" {
  number = each(1..=24)
  expect opened("{number}") == levels.all[number - 1].chart
}

fn opened(code: Str) -> Text {
  charted((Choice.from_code(code) else panic("{code} names no puzzle")).puzzle().start)
}

// These are the skies that links have opened since the first release. People have shared them and
// have stars saved for them, so if one changes, mend the code and leave the answer alone. The
// generator, the solver's choice among equal routes, and std's random numbers all play a part.
test opened {
  "2027-01-09" => ".C.....o.... ...A.o...... ...B..<..o.. .........o.."
  "2027-01-10" => "............ .........B.. ..o.Ao<..... ..C........."
  "2027-03-01" => ".......o.... .....o<B.... .A.......... ............ .o......C..."
  "2027-12-31" => ".C...A...... o..<........ .....B..o... ..o...o....."
  "2028-02-29" => ".....oo....< ..B.o.....A. ............ ............ ..C........."
  "9999-12-31" => "............ ...A......o. B...o....... <........... .....C....o."
  "0000-01-01" => "............ ....A.oo.... ..oB<....... ..o....oC... ............"
  "r0"         => ".....B..o... A........... C..oo....... .<....o..... ...o........"
  "r8"         => "o........... ..o...o.*.C. ..A......... ..B........."
  "r999999"    => "..A..o..<... ....CB...... .......o.... ...o......o."
}

// A level's sky is fixed for good in the same way, so these are a copy of the charts on purpose.
test opened {
  "1"  => "..A......... ...<.......B .......o.... .....o......"
  "2"  => "............ ....<...A... ...B........ .........o.."
  "3"  => ".......o.... ....A...<... .B.......... ............"
  "4"  => ".A.......... .........B.. .....C<..... ............"
  "5"  => "A........... .....<.B.... .C.......... ........o..."
  "6"  => "....A....... ......C..B.. ..o......<.. ......o....."
  "7"  => "o........... .<......o..A ......B..... ............"
  "8"  => "....o....... .A.B.<...... ............ ......o....."
  "9"  => "....A....... <.o......... .........o.. .....C..B..."
  "10" => ".o.......... A..<....o... ....Bo...... ..C........."
  "11" => "......o..... o..B......A. ..<.....o.o. .......C...."
  "12" => "....o....... .....B..A<o. .o.....C.... ..........o."
  "13" => "............ .........o.. ........A..* .......o...."
  "14" => ".........o.. ........A..* ....B....... ............"
  "15" => ".o.......... ..*......o.. ....B..A.... ...........o"
  "16" => "..........A. ....B...o... *C.......... ...o........"
  "17" => "........o.*. ......A.o... .o.......... ....B....... .........C.."
  "18" => "............ B.oA..*..... .........o.o o........... .......C...."
  "19" => "....A....... ...........B ..<...C..... .D.......... ..o........."
  "20" => "A........... ..C..B<o.o.. o...D....... ............ ............"
  "21" => ".A.......... ......o.B... <......o.DC. ..........o. ...o........"
  "22" => "......o..... <...B...o..A .....o.C...o ..........o. ...D........"
  "23" => ".oA......<.. .o.....B.... o.....D...C. ......o..... ....o......."
  "24" => "..o...o..... .B..o....A.. ..oo.*D....C ...........o ............"
}

// A made sky's link is for good too. Between them, these have every symbol and both sizes.
test opened {
  "m4n000000000000000000000000000r0000000b000a00000000"             => "...A........ ...<.......B ............ ............"
  "m5y00000000000000000000000p00pp0rd0000c0b00p0000a0000p000p00000" => "..o...o..... .B..o....A.. ..oo.*D....C ...........o ............"
}

test "a copy of a level has a short code of its own, which opens the same sky at the same par" {
  number = each(1..=24)
  code = drafted(levels.level(number).chart).code()
  expect code.size <= 80 and opened(code) == levels.level(number).chart
  expect Choice.from_code(code)?.puzzle().par == Choice.level(number).puzzle().par
}

test "a made sky's code names no puzzle if it's cut short, or has anything added" {
  // The second has an empty fifth lane, so the cut leaves what would be a whole sky of four.
  code = each(made_code, "m5n{made_code[3..]}000000000000")
  expect Choice.from_code(code) is some(:made(_))
  for size in 0..code.size { expect Choice.from_code(code[..size]) is none }
  for extra in ["0", " ", "é"] { expect Choice.from_code(code + extra) is none }
}

test "a code for a sky that the workshop wouldn't offer names no puzzle" {
  code = each(
    made_code.upper_ascii(),
    made_code.replace("n", "x"),
    made_code.replace("b", "e"),
    "m3n{made_code[15..]}",
    made_code.replace("r", "0"),
    made_code.replace("4n0", "4nr"),
    made_code.replace("r", "0").replace("4n0", "4nr"),
    made_code.replace("b", "a"),
    made_code.replace("4n0000000000000", "4nppppppppppppp"),
    made_code.replace("b", "p"),
    drafted("...........A ...<.......B ............ ............").code(),
    drafted("............ <........... ............ A.B.........").code(),
  )
  expect Choice.from_code(code) is none
}

// A small change to what the generator accepts alters only a few skies, so this looks at many.
test "a hundred days in a row open the skies that they always have, and no two are alike" {
  set_time_limit(120s)
  first = Date { year: 2027, month: 1, day: 1 }
  skies = first.through(Date { ..first, month: 4, day: 10 }).map(date => opened("{date}"))
  expect Set.of(skies).size == 100
  expect codec.hex(sha256.sha256(skies.join("\n"))[..8]) == "57c7c870bec0c3aa"
}
