// Playing a game: its moves and refusals, the commands that only print, the computer and the win.
import random
import server/scenarios { CommandResult, run_command }
import /src/allowance { Allowance }
import /src/helpers { file_of, seen_at }
import /src/main {
  answers, game_over, last_answer, last_screen, random_moves, transcript, with_program, won_by_x,
}
import /src/messages
import /src/referee { expect_fair_game }
import /src/sheet { Edge }

const play_on = "Type \"undo\" or \"back N\" to play on.\n"
const too_wide = "A flap can't be more than half of the folded sheet.\n"

type Wide = Int where it > 4
type Digit = Int where 0 <= it <= 9

test "a game begins with its town's number, what to type and the key" with scenarios {
  welcome = """
    STREETS ACROSS THE FOLD, town 1
    Link your three landmarks first. Type a square such as c4 to draw a street, a
    fold such as "fold left 2", or "help" for the rules.

    [X] landmark   x street   + shared street   · open   ░ buried   ┊ ┈ crease
    ━ a link of X's   ═ a link of O's   ─ a link that both can use
    x/o on the folded sheet is a pile: x lies on o, and its square is named below.
    """
  with_program(() => expect transcript("quit").starts_with("{welcome}\n\n   FLAT"))
}

test "a wrong option is refused" with scenarios {
  with_program(() => expect run_command("--town -1").exit_code == 2)
}

test "the game stops at the end of the input, in a random town if none is given" with scenarios {
  with_program(() => expect run_command("").stdout.ends_with("The game is unfinished.\n"))
}

test "quit stops the game, and no later line is read" with scenarios {
  with_program(
    () => expect transcript("quit, c4").ends_with("X to move:\nThe game is unfinished.\n")
  )
}

test "the last line needs no newline, and a blank one isn't understood" with scenarios {
  typed = each("h3", "quit", won_by_x)
  with_program(() => {
    expect run_command("--town 1 -o human", input: file_of(typed))
      == CommandResult { exit_code: 0, stdout: transcript(typed) }
    expect answers(", h3")[1] == "{messages.not_understood}\n"
  })
}

test "a move that's refused says why, and costs no turn" with scenarios {
  with_program(() => {
    printed = transcript("a4, nonsense, fold left 4, e1, fold left 3, fold top 4")
    for (answer, player) in [
      ("a4 is already taken.", "X"),
      (messages.not_understood, "X"),
      ("e1 is buried, and can't be drawn on.", "O"),
      ("A flap can't be more than half of the folded sheet.", "O"),
      ("That fold would leave X no way to link their landmarks.", "O"),
    ] {
      expect printed.contains("{player} to move:\n{answer}\n{player} to move:\n")
    }
  })
}

test "a player who has used three folds is offered none, and refused a fourth" with scenarios {
  with_program(() => {
    expect transcript("fold top 1, b4, fold left 1, c4, fold bottom 1, d4, fold top 1", town: 12)
      .contains("X can't fold now.\nX to move:\nYou have no folds left.\nX to move:\n")
  })
}

test "any width above 4 is too wide, and costs no turn" (edge: Edge, head: Wide, tail: List<Digit>)
    with scenarios {
  drawn = "{head}{tail.map(digit => "{digit}").join("")}"
  width: Text = each("5", "8", "12", "99999999999999999999999", drawn, "+{drawn}", "00{drawn}")
  with_program(() => {
    asked = "X to move:\n"
    expect transcript("fold {edge.name} {width}, try fold {edge.name} {width}, h3")
      == transcript("h3").replace(asked, "{asked}{too_wide}{asked}{too_wide}{asked}")
  })
}

test "a width of 0, a negative one or a word isn't understood" with scenarios {
  width = each("0", "-5", "five", "-99999999999999999999999", "99999999999999999999999x", "++5")
  with_program(() => expect last_answer("fold left {width}") == "{messages.not_understood}\n")
}

test "a player with no folds left is told that, even of a wide fold" with scenarios {
  with_program(() => {
    moves = "fold left 4, fold top 1, fold bottom 1, c4, fold bottom 1"
    said = answers("{moves}, fold left 5, c5, fold left 5, try fold top 9", 23)
    expect said[6] == too_wide and said[7].starts_with("O draws c5.")
    expect said[8] == "You have no folds left.\n" and said[9] == said[8]
  })
}

test "a shared street is pointed out" with scenarios {
  with_program(() => {
    expect transcript("a6, h1, a8, g1, b7")
      .contains("X draws b7. O can't do without it, so it's shared.")
  })
}

test "a link between shared streets isn't drawn as X's" with scenarios {
  with_program(() => {
    // O's streets run down column h, from the landmark at h4 over three shared streets to h8.
    typed = "fold right 4, fold right 1, h5, g5, g2, h8, g4, h2, h6, g1, h7"
    lines = last_screen(transcript(typed, town: 34)).lines()
    expect lines[8..17].map(line => seen_at(line, 32, 1)).join("") == "O║+│+│+║o"
    expect seen_at(lines[10], 28, 5) == "+───+"
  })
}

test "the folds that are allowed are listed" with scenarios {
  with_program(() => {
    expect transcript("")
      .contains("\nX can fold left 4, right 4, top 1, top 4, bottom 1, bottom 4.\n")
  })
}

test "show repeats the maps and ends with the allowed folds, and a preview doesn't" with scenarios {
  with_program(() => {
    expect transcript("show").count("FOLDED") == 2

    said = answers("show, try fold left 4, fold left 4, show")
    expect said[1].ends_with("\nX can fold left 4, right 4, top 1, top 4, bottom 1, bottom 4.\n")
    expect not said[2].contains(" can")
    expect said[4].ends_with("has 3 folds.\nO can't fold now.\n")
  })
}

test "all through a game, show brings back all that began the turn" (town: u64) with scenarios {
  var rng = random.new(town)
  asides = [
    "help", "layers", "nonsense", "fold top 9", "try fold left 4", "try d4", "show", "moves",
    "look 1",
  ]
  typed = random_moves(town).map(move => "{asides[rng.below(asides.size)]}, show, {move}")
  with_program(() => {
    said = answers(typed.join(", "), town)
    var turn_start = last_screen(said[0])
    for at in 1..said.size - 1 by 3 {
      expect last_screen(said[at + 1]) == turn_start
      if said[at + 2].contains("FLAT") { turn_start = last_screen(said[at + 2]) }
    }
  })
}

test "help gives the rules, the commands and the key" with scenarios {
  help = """
    Link your three landmarks before your rival does. On your turn, draw one street
    or spend one of your folds.
    - Your streets connect when they share an edge on the flat map, even under a
      flap, and when one lies directly on the other.
    - A fold turns over up to half of the sheet. What it covers is buried for good.
      The paper is thin, so you can still draw on the flap, by its squares' names.
    - Nobody can be cut off. A street that would do that is shared by both players,
      and a fold that would do it is refused, even one that would win.
    - A move that links both players wins for whoever made it. A move that links
      only your rival loses.
    - In a join or a route, ~ is a step through a fold, as in a4~h4.

    c4            draw a street on c4
    fold left 2   fold 2 columns over from the left (or right, top, bottom)
    try MOVE      see what a street or a fold would do, without making it
    hint          ask the computer for a move
    undo          take back your last move, and the computer's reply
    moves         list the moves so far
    look N        see the game as it stood after move N
    back N        take back every move after move N
    layers        print every layer of the folded sheet
    show          print the map again
    quit          stop

    [X] landmark   x street   + shared street   · open   ░ buried   ┊ ┈ crease
    ━ a link of X's   ═ a link of O's   ─ a link that both can use
    x/o on the folded sheet is a pile: x lies on o, and its square is named below.
    """
  with_program(() => expect last_answer(each("help", "?")) == "{help}\n")
}

test "the layers can be printed, and refused moves and previews leave them as they were"
    with scenarios {
  layers = """
    Layer 1, on the table
        e   f   g   h
    1  e1░ f1░ g1░ h1░
    2  e2░ f2░ g2░ h2X
    3  e3░ f3░ g3░ h3░
    4  e4░ f4░ g4░ h4░
    5  e5░ f5░ g5░ h5O
    6  e6░ f6░ g6░ h6░
    7  e7░ f7X g7░ h7░
    8  e8░ f8░ g8░ h8░
    Layer 2
        e   f   g   h
    1  d1· c1· b1· a1·
    2  d2· c2O b2· a2·
    3  d3· c3· b3· a3·
    4  d4· c4· b4· a4X
    5  d5· c5· b5· a5·
    6  d6· c6· b6· a6·
    7  d7· c7· b7· a7O
    8  d8· c8· b8· a8·
    """
  cut_off = "That fold would leave X no way to link their landmarks.\n"
  with_program(() => {
    said = answers("a4, fold left 4, e1, fold left 3, try fold top 4, fold top 4, layers, quit")
    expect said[5] == cut_off and said[6] == cut_off
    expect said[7] == "{layers}\n" and last_answer("fold left 4, layers") == said[7]
  })
}

test "a hint names a winning move, and doesn't make it" with scenarios {
  with_program(() => {
    printed = transcript("h3, b7, h4, c7, g4, c6, f4, c5, f5, c4, f6, d6, hint")
    expect printed.ends_with("Hint: fold left 4\nX to move:\nThe game is unfinished.\n")
  })
}

test "the computer answers a move, and always in the same way" with scenarios {
  with_program(() => {
    printed = transcript("h3", "-o easy")
    expect printed.contains("X draws h3.") and printed.contains("\nO draws ")
    expect printed.count("to move:") == 2 and not printed.contains("O to move:")
    expect transcript("h3", "-o easy") == printed
  })
}

test "the first game in README.md beats the easy computer" with scenarios {
  typed = "fold top 3, c1, d7, h1, c2, f1, e1, d1, h2, fold right 2"
  with_program(() => {
    expect transcript(typed, "-o easy", 66)
      .ends_with("\nX wins: [h3]-h2-h1~e1-d1~[d6]~d1-c1-c2-[b2]\n{game_over}")
  })
}

test "two computers play to the end, and stop there" with scenarios {
  with_program(() => {
    expect transcript("back 0", "-x easy -o easy").lines().last()?.contains(" wins: [") == true
  })
}

test "a game ends with the winner's route, and quit or the end of input adds nothing"
    with scenarios {
  with_program(() => {
    printed = transcript(won_by_x + each("", ", quit, help"))
    expect printed.contains("X folds 4 columns over from the left.\n")
    expect printed.ends_with("\nX wins: [h2]-h3-h4~[a4]~h4-g4-f4-f5-f6-[f7]\n{game_over}")
  })
}

test "after a win, a move, a preview or a hint is told how to play on" with scenarios {
  typed = each("a1", "h3", "fold top 1", "fold top 9", "try a1", "try fold top 1", "hint")
  with_program(() => {
    expect transcript("{won_by_x}, {typed}").ends_with("{game_over}{play_on}{game_over}")
  })
}

test "after a win, show repeats the maps and the route, and the rest work as usual" with scenarios {
  with_program(() => {
    said = answers("{won_by_x}, show, look 13, moves, help, layers, resign, back 13, back 14")[13..]
    expect said[0] == "X folds 4 columns over from the left.\n{said[1]}"
    expect said[2].ends_with("has 3 folds.\nThat was after move 13.\n")
      and not said[2].contains("win")
    expect said[3].ends_with("\n13. X folds 4 columns over from the left. Needs: X 0, O 3.\n")
    expect said[4] == last_answer("help") and said[5].starts_with("Layer 1")
    expect said[6] == "{messages.not_understood}\n"
    expect said[7] == "There's no move to take back.\n" and said[8] == "There's no such move.\n"
  })
}

test "people who type at random get a fair game, and a true route" (town: u64, folds: Allowance)
    with scenarios {
  with_program(() => {
    printed = transcript(random_moves(town).join(", "), "-o human --folds {folds}", town)
    parts = printed.split_text(game_over).list()
    expect_fair_game(parts[0], folds)
    expect parts.last() == "" and parts[1..parts.size - 1].all(part => part == play_on)
  })
}

test "computers play a fair game, which ends with a true route" (town: u64, folds: Allowance)
    with scenarios {
  with_program(() => {
    expect_fair_game(transcript("", "-x easy -o easy --folds {folds}", town), folds)
  })
}
