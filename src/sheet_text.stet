// Reads a cue sheet from the text of its file.
import ./sheet { Age, Cue, Entry, Length, Sheet, longest_sheet }
import ./settings { Setting, setting_advice }

pub table Problem | advice: LogLine {
  bad_start       | "must be a frame in plain digits, or the word length"
  late_frame      | "is past the sheet's length"
  no_settings     | "must be followed by a setting, such as CF=128"
  bad_setting     | setting_advice
  no_number       | "must be followed by a number of frames"
  bad_length      | "must be a length from 1 to {longest_sheet}, in plain digits"
  extra_word      | "can't follow the length"
  second_length   | "has been given already"
}

pub data Mistake { word: Text, problem: Problem }

// The first bad line, by its number from 1, or that there's no length line, or both.
pub data BadSheet { bad_line: (Int, Mistake)?, has_length_line: Bool }

pub BadSheet is Shown {
  fn text(self) -> LogLine {
    no_length: LogLine = "there's no length line, such as: length 200"
    (number, mistake) = @bad_line else return no_length
    message: LogLine = "line {number}: {mistake.word} {mistake.problem.advice}"
    if @has_length_line { message } else { "{message}. Also, {no_length}" }
  }
}

pub fn parse(text: Str) -> Sheet {
  with_lf = text.replace("\r\n", "\n").replace("\r", "\n")
  lines = with_lf.lines()

  // The length is found first, since a line above it can be past it. If the length line is bad,
  // that's reported in its turn, below.
  length_index = lines.find_where(line => is_length_line(words_of(line)))
  has_length_line = length_index is not none
  var length: Length? = none
  if length_index is some(index) {
    length = read_length(words_of(lines[index])) catch _ { none }
  }

  var entries = List<Entry>()
  for index, line in lines {
    words = words_of(line)
    {
      if index == length_index {
        _ = read_length(words)
      } else if is_length_line(words) {
        fail Mistake { word: words[0], problem: :second_length }
      } else if not words.is_empty() {
        entries.append(read_entries(words, length else longest_sheet))
      }
    } catch mistake {
      fail BadSheet { bad_line: (index + 1, mistake), has_length_line }
    }
  }

  Sheet.new(length else fail BadSheet { bad_line: none, has_length_line }, entries)
}

const separators = ascii_set(" \t")

fn words_of(line: Str) -> List<Str> {
  (uncommented, _) = line.cut('#')
  uncommented.split_in(separators).filter(word => not word.is_empty())
}

fn is_length_line(words: [Str]) -> Bool {
  words is [first, ..] and first.equals_no_case_ascii("length")
}

fn read_length(words: [Str]) -> Length {
  digits = words.get(1) else fail Mistake { word: words[0], problem: :no_number }
  bad_length = Mistake { word: digits, problem: :bad_length }
  length = Length.of(digits.parse_digits(10) else fail bad_length) else fail bad_length
  if words.get(2) is some(word) { fail Mistake { word, problem: :extra_word } }
  length
}

fn read_entries(words: [Str], length: Length) -> List<Entry> {
  frame = read_frame(words[0], length)
  fades = words.get(1) is some(second) and second.equals_no_case_ascii("fade")
  settings = words[if fades { 2 } else { 1 }..]
  if settings.is_empty() {
    fail Mistake { word: words[words.size - 1], problem: :no_settings }
  }

  settings.map(word => {
    setting = Setting.read(word) else fail Mistake { word, problem: :bad_setting }
    Entry.new(setting.lights, Cue { frame, level: setting.level, fades })
  })
}

fn read_frame(word: Str, length: Length) -> Age {
  if not word.bytes.all(byte => byte.is_digit()) { fail Mistake { word, problem: :bad_start } }
  if word.parse_digits(10) is some(frame) and frame <= length { return u32(frame) }
  fail Mistake { word, problem: :late_frame }
}
