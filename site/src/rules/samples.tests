// The games and positions that several files of tests share. Each game is written once, as its
// link's code, and can be had after any number of its tiles.
import ./contest { Contest }
import ./helpers { contest_coded }

// Between two people. Its verdict swings back and forth, its score is settled after 18 tiles, and
// it ends 6 to 4 for the Anatomist. From the left it has a stump that's pinched off, sky in a foot,
// a stump that drains into the ground, a foot that's pinched off, and two legs.
pub fn seesaw_game(count: Int = 24) -> Contest { contest_coded(seesaw_code(count)) }

pub fn seesaw_code(count: Int = 24) -> Text {
  first_tiles(
    "4-A15-A22-A33-A43-A53-A61-B16-B21-B31-B41-B52-B63-"
      + "C13-C23-C39-C49-C53-C61-D11-D22-D37-D41-D52-D63",
    count,
  )
}

// Between two people. It has a region that touches nothing, and a last join keeps its score open
// until the twentieth tile.
pub fn island_game(count: Int = 24) -> Contest { contest_coded(island_code(count)) }

pub fn island_code(count: Int = 24) -> Text {
  first_tiles(
    "3-D64-A65-D36-C41-D44-A15-C51-B32-C37-A26-A53-A49-"
      + "B62-C66-B45-D11-C13-B12-D21-B23-A39-D54-B55-C25",
    count,
  )
}

// Against the Apprentice, and already settled at ten tiles.
pub fn apprentice_game(count: Int = 10) -> Contest {
  contest_coded(apprentice_code(count), rival: :apprentice)
}

pub fn apprentice_code(count: Int = 10) -> Text {
  first_tiles("4-D52-C53-B54-B62-D22-C23-C69-B24-A39-B38", count)
}

// Between two people. The Anatomist's fourteenth tile throws away a win, and settles it as a draw.
pub fn tied_code(count: Int = 24) -> Text {
  first_tiles(
    "5-C14-A22-B28-C22-D48-C31-A53-B63-A15-A61-D63-C48-"
      + "B35-B57-A33-D52-B12-D13-A43-D22-C61-B45-D34-C55",
    count,
  )
}

fn first_tiles(code: Str, count: Int) -> Text { code[..1 + 4 * count] }

// A puzzle with ten spaces left. The Illusionist can win, but it takes the Master to see how.
pub const masters_puzzle = "3-A61-D64-D11-D41-D31-B53-A11-D56-A54-B69-C45-C35-B29-A26"

// Another, which the Journeyman sees every time, and the Apprentice less than half the time.
pub const journeymans_puzzle = "3-A44-B64-D44-A54-D11-B44-A61-D34-B54-B34-C44-C63-A34-C59"

// On three feet, from the left: a stump that's pinched off, four leaks and a leg.
pub const leaky_rows: [Str; 4] = [
  `\\ || .| .| .| |.`,
  `|/ |. |. |. || .|`,
  `.| .| .| .| .| |.`,
  `|. |. |. |. |/ //`,
]
