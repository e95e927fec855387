import ./wiring { Light, all_lights }

// One light's levels through the first round.
fn levels(text: Str, name: Str = "AB") -> List<u8> {
  read = parse(text)
  light = Light.read(name) else panic("not a light")
  List.filled_by(read.length, frame => read.level(light, frame))
}

expect levels("length 1") == [0]
expect levels("length 3\n1 AB") == [0, 255, 255]
expect levels("\u{feff}\t 02\tFaDe  aB=010#c\r\n\r\n# 0 AB\r\n LENGTH\t003 # é\r\n") == [0, 5, 10]
expect levels("length 2\n0 all=1 head=2 A*=3 AB=4\n2 AB") == [4, 4]
expect levels("length 2\n0 AB=4 head=2\n1 wings=9") == [2, 2]
expect levels("length 2\n2 fade AB=8 lantern=20", "JI") == [0, 10]
expect parse("length 360000\n360000 AB").length == 360_000

fn complaint(text: Str) -> Text {
  _ = parse(text) catch e { return "{e}" }
  panic("the sheet was accepted")
}

fn expect_bad_line(text: Str, number: Int, word: Str, problem: Problem) {
  expect parse(text) fails BadSheet {
    bad_line: (number, Mistake { word, problem }),
    has_length_line: true,
  }
}

test "a frame is plain digits" {
  word = each("-1", "+1", "1.0", "1_0", "0x1", "1s", "٣", "AB", "fade", "length=5", "1\u{c}")
  expect_bad_line("length 5\n{word} AB", 2, word, :bad_start)
}

test "a frame can't be past the length, wherever that's given" {
  word = each("6", "360001", "4294967296", "9".repeat(30))
  expect_bad_line("length 5\n{word} AB", 2, word, :late_frame)
  expect_bad_line("# late\n\n5 AB\n{word} AB\n0 tail\nlength 5", 4, word, :late_frame)
}

test "a cue line needs settings, and good ones" {
  expect_bad_line("length 5\n3 # AB", 2, "3", :no_settings)
  expect_bad_line("length 5\n3 Fade", 2, "Fade", :no_settings)
  word = each("AA", "AB=256", "AB=", "wing", "fade", "4", "AB,AC")
  expect_bad_line("length 5\n3 fade CF {word} tail", 2, word, :bad_setting)
  expect_bad_line("length 5\n3 fade CF AB\rAC tail", 3, "AC", :bad_start)
}

test "a length is one number, from 1 to 360000, that's given once" {
  expect_bad_line("Length", 1, "Length", :no_number)
  expect_bad_line("length 5 frames", 1, "frames", :extra_word)
  expect_bad_line("length 5\n\nLENGTH 5", 3, "LENGTH", :second_length)
  word = each("0", "360001", "+5", "-5", "2s", "9".repeat(30))
  expect_bad_line("9 AB\nlength {word}\nlength 5", 2, word, :bad_length)
}

test "a bad line comes before a bad length that's below it" {
  expect_bad_line("0 tail\nlength 0", 1, "tail", :bad_setting)
  expect_bad_line("360001 AB\nlength 0", 1, "360001", :late_frame)
}

expect complaint(each("", "# length 5", "7 AB")) == "there's no length line, such as: length 200"
expect complaint("length 5\n6 AB") == "line 2: 6 is past the sheet's length"

expect complaint("lenght 5")
  == "line 1: lenght must be a frame in plain digits, or the word length. "
    + "Also, there's no length line, such as: length 200"

type Word = length | fade | zero | five | large | setting | comment | line_end

table spelled(word: Word) -> Str {
  :length   => "length "
  :fade     => "fade "
  :zero     => "0 "
  :five     => "5\t"
  :large    => "360000 "
  :setting  => "wings=80 "
  :comment  => "#"
  :line_end => "\r\n"
}

test "any words make a sheet, or a mistake that's on the line that it names" (words: List<Word>) {
  text = words.map(word => spelled(word)).join("") + each("", "\nlength 5")
  _ = parse(text) catch bad {
    (number, mistake) = bad.bad_line else {
      expect not bad.has_length_line
      return
    }

    expect text.lines()[number - 1].words().has(mistake.word)
    return
  }
}

table Line      | text: Str {
  blank         | ""
  comment       | "# 1 all"
  length        | "length 5"
  cue           | "1 AB=90"
  commented_cue | "4 fade head # up"
  typo          | "2 lantren"
}

table LineEnd | text: Str {
  lf          | "\n"
  cr_lf       | "\r\n"
  cr          | "\r"
}

// Each frame of a round, or the refusal.
fn meaning(text: Str) -> Text {
  read = parse(text) catch e { return "{e}" }
  "{List.filled_by(read.length, frame => all_lights.map(light => read.level(light, frame)))}"
}

test "a sheet means the same, and has the same line numbers, with any line ends" (
  lines: List<(Line, LineEnd)>,
) {
  var text = each("", "\u{feff}"), with_lf = ""
  for (line, end) in lines {
    // A CR and then an empty line's LF would be one CR LF.
    if text.ends_with("\r") and line is :blank and end is :lf { text.add(" ") }
    text.add("{line.text}{end.text}")
    with_lf.add("{line.text}\n")
  }

  last_line = each("", "length 5")
  expect meaning(text + last_line) == meaning(with_lf + last_line)
}
