// Reads what the jeweller types when asked which lights glow.
import ./wiring { Drive, Light, all_lights, lights_named }

pub const help = """
  A light's name is its row and then its column in the grid, as in CF. Answer with:
    AB CF       the lights that glow, however faintly (C* is a row, *F a column)
    ok          just those that should, or with changes, as in: ok -AB CF
    none        if it's dark
    back, quit  to change your last answer, or to stop
  """

pub type Answer = glowing(Set<Light>) | back | quit

pub table Mistake | advice: Str {
  blank           | "Name the lights that glow, or type none."
  unknown_word    | "I can't read that. A light's name is two different letters from A to J."
  not_named       | "A minus takes away a light that's been named already, as in: ok -AB"
}

pub fn parse(line: Str, pattern: Drive) -> Answer {
  text = line.lower_ascii().replace(",", " ")
  match text.trim() {
    "" => fail Mistake.blank
    "back" => :back
    "quit" => :quit
    "none" => :glowing(Set())
    else => :glowing(parse_lights(text, pattern))
  }
}

fn parse_lights(text: Str, pattern: Drive) -> Set<Light> {
  var glowing = Set<Light>()
  for word in text.words() {
    if word == "ok" {
      glowing.extend(pattern.lights())
    } else if word.strip_prefix("-") is some(name) {
      dark = lights_named(name) else fail Mistake.unknown_word
      if not dark.any(light => glowing.has(light)) { fail Mistake.not_named }
      glowing.retain(light => not dark.has(light))
    } else {
      glowing.extend(lights_named(word) else fail Mistake.unknown_word)
    }
  }

  glowing
}
