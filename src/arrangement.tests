import ./notation
import ./report
import ./samples { motor_of }

const song = "tune: C4 G#5\ntacet: r\npad: C3:2\nbass: C2"
const motors: List<Motor> = ["drive", "mute", "@2"].map(name => Motor { ..motor_of(80), name })

test "the lines rank the parts, and the rest share the lowest rank" {
  expect parse("\u{feff}# mine\r\n\r\nbass +12 # up\r\n", notation.parse(song), motors)
    == [Treatment { rank: 1 }, Treatment { rank: 1 }, Treatment { rank: 0, shift: 12 }]
  expect parse("pad mute\ntune -1\nbass", notation.parse(song), motors).map(it => Int(it.rank))
    == [1, 0, 2]
}

test "the words may come in any order" {
  words = each("mono +2 fold", "fold mono +02", "+2 fold mono")
  expect parse("tune {words}", notation.parse(song), motors)[0]
    == Treatment { rank: 0, shift: 2, mono: true, fold: true }
}

test "a motor may be named anywhere after the part, and by several parts" {
  words = each("@drive mono +2", "mono @drive +2", "mono +2 @drive # @mute")
  expect parse("tune {words}\nbass @drive", notation.parse(song), motors) == [
    Treatment { rank: 0, shift: 2, mono: true, named_motor: 0 },
    Treatment { rank: 2 },
    Treatment { rank: 1, named_motor: 0 },
  ]
}

test "only a word's first @ is special, and a part's name may have one" {
  expect parse("@drive @mute\npad @@2", notation.parse("@drive: C4\npad: C3"), motors)
    == [Treatment { rank: 0, named_motor: 1 }, Treatment { rank: 1, named_motor: 2 }]
}

fn refusal(text: Str) -> Text {
  _ = parse(text, notation.parse(song), motors) catch Mistake(e) { return e.message }
  "accepted"
}

test refusal {
  ""                               => "accepted"
  "tune\n\ntuba mute"              => "line 3: expected a part that --parts lists, but found 'tuba'"
  "tacet"                          => "line 1: expected a part that --parts lists, but found 'tacet'"
  "tune 12"                        => "line 1: expected mute, mono, fold or a shift such as -12, but found '12'"
  "tune +"                         => "line 1: expected mute, mono, fold or a shift such as -12, but found '+'"
  "tune +-1"                       => "line 1: expected mute, mono, fold or a shift such as -12, but found '+-1'"
  "tune\npad\ntune"                => "line 3: 'tune' is given twice"
  "tune mute +1 mute"              => "line 1: 'mute' is given twice"
  "tune +0 -0"                     => "line 1: a part can have only one shift"
  "tune mute +1 +2"                => "line 1: a part can have only one shift"
  "tune +47\npad -48"              => "accepted"
  "pad\ntune +48"                  => "line 2: +48 takes a note outside C-1 to G9"
  "pad -49"                        => "line 1: -49 takes a note outside C-1 to G9"
  "pad +9223372036854775807"       => "line 1: +9223372036854775807 takes a note outside C-1 to G9"
  "pad -99999999999999999999"      => "line 1: -99999999999999999999 takes a note outside C-1 to G9"
  "pad +99999999999999999999 mute" => "accepted"
  "tune drive"                     => "line 1: expected mute, mono, fold or a shift such as -12, but found 'drive'"
  "tune @Drive"                    => "line 1: expected @ and the name of a motor on the shelf, but found '@Drive'"
  "tune @ drive"                   => "line 1: expected @ and the name of a motor on the shelf, but found '@'"
  "pad\ntune mute @"               => "line 2: expected @ and the name of a motor on the shelf, but found '@'"
  "tune mute @drive @mute"         => "line 1: a part can have only one motor"
  "tune @drive @drive"             => "line 1: '@drive' is given twice"
}

test "a part with a stand-in name answers to its own spelling too" {
  flute = concat(["fl", [0xfb], "te"])
  music = notation.parse(concat([flute, ": C4"]))
  expect parse(concat([flute, " mute"]), music, motors) == [Treatment { rank: 0, mute: true }]
  expect parse(concat(["1~fl\u{fffd}te\n", flute]), music, motors) fails Mistake { .. }
}

type Piece = Int where 0 <= it < 10

test "whatever the parts are called, their list is an arrangement that names each in turn" (
  names: List<List<Piece>>,
) {
  pieces: List<List<u8>> = [
    [0],
    [0x0b],
    [0xff],
    [0xef, 0xbb, 0xbf],
    [0xef, 0xbf, 0xbd],
    ['1'],
    ['2'],
    ['~'],
    ['#'],
    [':'],
  ]
  music = notation.parse(names.flat_map(name => {
    concat(["\n", name.first_items(3).flat_map(piece => pieces[piece]), ": C4"])
  }))

  expect parse(report.part_list(music), music, motors)
    == List.filled_by(music.parts.size, rank => Treatment { rank })
}
