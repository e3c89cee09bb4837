// The numbered levels, in the order that they teach the game.

pub table Chapter | title: Str {
  knocks          | "Against the Traffic"
  lifts           | "Fair Exchange"
  marked          | "One of the Family"
  grand           | "The Great Orrery"
}

pub const levels_per_chapter = 6

// chart.stet explains how a chart is written. Links, stars and kept games all rely on a level's
// sky, so it's fixed for good.
pub data Level { title: Text, advice: Text, chart: Text }

pub const all: List<Level> = [
  Level {
    title: "First Contact",
    advice: "You're the red moon. Meet Beryl head-on to drop it into a faster lane, where it will catch Amber.",
    chart: "..A......... ...<.......B .......o.... .....o......",
  },
  Level {
    title: "Changing Lanes",
    advice: "You only meet the moons in your own lane. Shift to go and find one.",
    chart: "............ ....<...A... ...B........ .........o..",
  },
  Level {
    title: "After You",
    advice: "These two will line up by themselves, as long as you keep out of their way.",
    chart: ".......o.... ....A...<... .B.......... ............",
  },
  Level {
    title: "Three's Company",
    advice: "Moons that share a lane can never share a spoke. Each needs a lane of its own.",
    chart: ".A.......... .........B.. .....C<..... ............",
  },
  Level {
    title: "Catching Up",
    advice: "A moon that drops gains one spoke in every later turn. The sooner it drops, the more it gains.",
    chart: "A........... .....<.B.... .C.......... ........o...",
  },
  Level {
    title: "Long Range",
    advice: "The almanac shows where the moons are heading. Find the turn when they come closest.",
    chart: "....A....... ......C..B.. ..o......<.. ......o.....",
  },
  Level {
    title: "Going Up",
    advice: "Drop one moon onto another, and the one beneath is lifted into the slower lane.",
    chart: "o........... .<......o..A ......B..... ............",
  },
  Level {
    title: "Room at the Top",
    advice: "Plain moons don't count toward the eclipse, but they make good levers.",
    chart: "....o....... .A.B.<...... ............ ......o.....",
  },
  Level {
    title: "Out of the Well",
    advice: "You can't enter the innermost lane. The only way out of it is to be lifted.",
    chart: "....A....... <.o......... .........o.. .....C..B...",
  },
  Level {
    title: "Counterweight",
    advice: "A moon that's lifted loses one spoke in every later turn.",
    chart: ".o.......... A..<....o... ....Bo...... ..C.........",
  },
  Level {
    title: "Give and Take",
    advice: "Hurry one moon along, and hold another back.",
    chart: "......o..... o..B......A. ..<.....o.o. .......C....",
  },
  Level {
    title: "Musical Chairs",
    advice: "What goes down can come back up.",
    chart: "....o....... .....B..A<o. .o.....C.... ..........o.",
  },
  Level {
    title: "Joining In",
    advice: "You're marked too now, so it matters where you end up.",
    chart: "............ .........o.. ........A..* .......o....",
  },
  Level {
    title: "Two Jobs",
    advice: "Line the others up, and be there when it happens.",
    chart: ".........o.. ........A..* ....B....... ............",
  },
  Level {
    title: "Rendezvous",
    advice: "Your lane sets your own speed as well.",
    chart: ".o.......... ..*......o.. ....B..A.... ...........o",
  },
  Level {
    title: "Full House",
    advice: "Four lanes, and four of you.",
    chart: "..........A. ....B...o... *C.......... ...o........",
  },
  Level {
    title: "The Fifth Ring",
    advice: "With one more lane, the inner ones turn faster than ever.",
    chart: "........o.*. ......A.o... .o.......... ....B....... .........C..",
  },
  Level {
    title: "Perfect Timing",
    advice: "Mind your own hour as well as theirs.",
    chart: "............ B.oA..*..... .........o.o o........... .......C....",
  },
  Level {
    title: "Quartet",
    advice: "Dahlia joins the dance, and you're off the hook.",
    chart: "....A....... ...........B ..<...C..... .D.......... ..o.........",
  },
  Level {
    title: "Rush Hour",
    advice: "There are plenty of moons to hit. Choose the right ones.",
    chart: "A........... ..C..B<o.o.. o...D....... ............ ............",
  },
  Level {
    title: "Two Birds",
    advice: "One pass can knock more than one moon.",
    chart: ".A.......... ......o.B... <......o.DC. ..........o. ...o........",
  },
  Level {
    title: "Escapement",
    advice: "Work backward from the spoke where they could meet.",
    chart: "......o..... <...B...o..A .....o.C...o ..........o. ...D........",
  },
  Level {
    title: "The Great Wheel",
    advice: "Seven turns, and hardly a moon left where it began.",
    chart: ".oA......<.. .o.....B.... o.....D...C. ......o..... ....o.......",
  },
  Level {
    title: "The Grand Eclipse",
    advice: "There's just one way through.",
    chart: "..o...o..... .B..o....A.. ..oo.*D....C ...........o ............",
  },
]

pub type Number = Int where 1 <= it <= 24

pub fn level(number: Number) -> Level { all[number - 1] }

pub fn numbers() -> List<Number> { List.filled_by(all.size, i => Number(i + 1)) }

pub fn Chapter.numbers(self) -> List<Number> {
  List.filled_by(levels_per_chapter, i => Number(Int(self) * levels_per_chapter + i + 1))
}

pub fn chapter_of(number: Number) -> Chapter { Chapter.all[(number - 1) / levels_per_chapter] }
