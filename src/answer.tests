import ./wiring { all_lights }

const ab_and_ac = Drive { high: 0, low: 0b110 }

fn understood(line: Str) -> Text {
  :glowing(lights) = parse(line, ab_and_ac) else panic("not a report")
  all_lights.filter(light => lights.has(light)).map(light => "{light}").join(" ")
}

expect understood("OK") == "AB AC"
expect understood(" none ") == ""
expect understood("cf,ab  CF") == "AB CF"
expect understood("ok -AB DC") == "AC DC"
expect understood("A* *B -AB") == "AC AD AE AF AG AH AI AJ CB DB EB FB GB HB IB JB"
expect parse("Back", ab_and_ac) == :back
expect parse("quit", ab_and_ac) == :quit
expect parse(each("", " , "), ab_and_ac) fails :blank
expect parse(each("AA", "AB AK", "none AB", "ok -", "yes"), ab_and_ac) fails :unknown_word
expect parse(each("head", "body", "wings", "ok -lantern"), ab_and_ac) fails :unknown_word
expect parse(each("-AB", "ok -AD"), ab_and_ac) fails :not_named

test "a list of lights is read as just those" (first: Light, rest: List<Light>, pattern: Drive) {
  lights = [first] + rest
  expect parse(lights.map(light => "{light}").join(" "), pattern) == :glowing(Set.of(lights))
}
