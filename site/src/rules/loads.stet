// The puzzles. Each colleague brings one load of socks.
import ./peg { Peg }
import ./point { point }
import ./sock { Piece, Sock, digit, disc, knit }
import ./wire { Wire }

// They run from the easiest load to the hardest.
pub type Owner = pip | marge | biscuit | dev | noor | sunny | otto | boss

// The wire runs at a heat of 100% when it's `rated_cm` long. `hint` is a route that dries the load
// perfectly, but too slowly to meet par.
pub data Load {
  socks: List<Sock>,
  start: Peg,
  finish: Peg,
  rated_cm: Int,
  par_seconds: Int,
  hint: Text,
}

pub fn Load.bare_wire(self) -> Wire { Wire(@start, @finish) }

pub fn load_of(owner: Owner) -> Load {
  match owner {
    :pip => lone_sock()
    :marge => sensible_pair()
    :biscuit => booties()
    :dev => odd_pair()
    :noor => football_sock()
    :sunny => toe_sock()
    :otto => darned_pair()
    :boss => elf_stocking()
  }
}

fn lone_sock() -> Load {
  pieces = knit([point(20, 4), point(20, 23)], point(33, 24), 4)
  Load {
    socks: [Sock { name: "Only sock", fabric: :cotton, yarn: :candy, pieces }],
    start: Peg(2, 0),
    finish: Peg(9, 1),
    rated_cm: 132,
    par_seconds: 130,
    hint: "C1 E1 E7 J7 J2",
  }
}

fn sensible_pair() -> Load {
  left = knit([point(17, 4), point(17, 20)], point(7, 26), 3.9)
  right = knit([point(31, 4), point(31, 20)], point(41, 26), 3.9)
  Load {
    socks: [
      Sock { name: "Left sock", fabric: :cotton, yarn: :mint, pieces: left },
      Sock { name: "Right sock", fabric: :cotton, yarn: :mint, pieces: right },
    ],
    start: Peg(0, 7),
    finish: Peg(11, 7),
    rated_cm: 168,
    par_seconds: 155,
    hint: "A8 C6 E6 E1 H1 H7 L7 L8",
  }
}

fn bootie(x: F64, y: F64, facing: F64) -> List<Piece> {
  knit([point(x, y - 7.0), point(x, y)], point(x + 5.0 * facing, y + 0.5), 2.9)
}

fn booties() -> Load {
  Load {
    socks: [
      Sock { name: "Front left", fabric: :cotton, yarn: :peach, pieces: bootie(14, 10, -1) },
      Sock { name: "Front right", fabric: :cotton, yarn: :peach, pieces: bootie(34, 10, 1) },
      Sock { name: "Back left", fabric: :wool, yarn: :lemon, pieces: bootie(10, 26, 1) },
      Sock { name: "Back right", fabric: :wool, yarn: :lemon, pieces: bootie(38, 26, -1) },
    ],
    start: Peg(5, 7),
    finish: Peg(6, 7),
    rated_cm: 188,
    par_seconds: 150,
    hint: "F8 C8 C2 J2 J8 G8",
  }
}

fn odd_pair() -> Load {
  hiking = knit([point(12, 4), point(12, 22)], point(23, 25), 4.6)
  dress = knit([point(38, 28), point(38, 10)], point(27, 6), 3.4)
  Load {
    socks: [
      Sock { name: "Hiking sock", fabric: :wool, yarn: :lemon, pieces: hiking },
      Sock { name: "Dress sock", fabric: :silk, yarn: :lilac, pieces: dress },
    ],
    start: Peg(0, 0),
    finish: Peg(11, 7),
    rated_cm: 208,
    par_seconds: 150,
    hint: "A1 C1 C6 B6 C7 D6 D2 H2 H4 E7 F7 J3 J8 L8",
  }
}

fn football_sock() -> Load {
  leg = [
    point(7, 28), point(7, 10), point(13, 6), point(19, 10), point(20, 22), point(26, 26),
    point(32, 22), point(32, 7),
  ]
  Load {
    socks: [
      Sock {
        name: "Lucky sock",
        fabric: :cotton,
        yarn: :lemon,
        pieces: knit(leg, point(42, 9), 3.5),
      },
    ],
    start: Peg(0, 7),
    finish: Peg(3, 7),
    rated_cm: 222,
    par_seconds: 140,
    hint: "A8 B7 B2 F2 F5 H5 I4 I1 J2 J7 D7 D8",
  }
}

fn toe_sock() -> Load {
  ball = point(27, 18)
  tips = [point(32, 5), point(39, 10), point(42, 17), point(40, 23.5), point(34, 28)]
  var pieces = tips.flat_map(tip => digit(ball, tip, 2))
  pieces.append(knit([point(10, 3), point(11, 21)], ball, 4.8))
  pieces.push(disc(:foot, ball, 6.5))
  Load {
    socks: [Sock { name: "Toe sock", fabric: :cotton, yarn: :lilac, pieces }],
    start: Peg(0, 0),
    finish: Peg(0, 7),
    rated_cm: 196,
    par_seconds: 135,
    hint: "A1 C3 C2 F5 H5 H2 K2 K7 E7 D6 C7 C5 A7 A8",
  }
}

fn darned_pair() -> Load {
  var upper = knit([point(14, 6), point(40, 6)], point(42, 17), 3.9)
  upper.push(disc(:darn, point(26, 5.5), 3))
  var lower = knit([point(34, 26), point(8, 26)], point(6, 15), 3.9)
  lower.push(disc(:darn, point(6, 14.5), 3))
  Load {
    socks: [
      Sock { name: "Old sock", fabric: :cotton, yarn: :snow, pieces: upper },
      Sock { name: "Older sock", fabric: :cotton, yarn: :snow, pieces: lower },
    ],
    start: Peg(5, 3),
    finish: Peg(6, 4),
    rated_cm: 244,
    par_seconds: 155,
    hint: "F4 E3 E2 L2 K3 K7 A7 B6 B4 C3 E5 G5",
  }
}

fn elf_stocking() -> Load {
  var pieces = digit(point(29, 25), point(38, 21), 3)
  pieces.append(digit(point(38.5, 21), point(41, 14), 2.3))
  pieces.append(digit(point(41.4, 14), point(37, 8), 1.7))
  pieces.append(knit([point(14, 2), point(13, 23)], point(28, 24), 5.6))
  pieces.push(disc(:bobble, point(34, 7), 3.2))
  Load {
    socks: [Sock { name: "Elf stocking", fabric: :wool, yarn: :mint, pieces }],
    start: Peg(0, 3),
    finish: Peg(11, 7),
    rated_cm: 250,
    par_seconds: 155,
    hint: "A4 D1 D4 B6 C6 C7 D6 E7 E2 H2 H6 G7 I7 I2 L5 L8",
  }
}
