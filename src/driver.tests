import ./samples { picture_of }
import ./wiring { all_lights }

expect [dose(0), dose(1), dose(128), dose(255)] == [0, 1, 222, 880]
expect all_lights.size * full_dose <= frame_ticks

expect [dimmed(200, 50), dimmed(255, 50), dimmed(255, 1), dimmed(1, 1), dimmed(0, 99)]
  == [100, 128, 3, 1, 0]

fn first_slot(levels: [Level]) -> List<Step> { picture_of(levels).slot(0).list() }

fn step(low: Pins, ticks: Int) -> Step { Step { drive: Drive { high: 0, low }, ticks } }

test "a dark slot takes no time" { expect first_slot([]).is_empty() }

test "a crowded slot is given longer" {
  expect first_slot([255]) == [step(0b10, 880)]
  expect first_slot([255, 255, 255]) == [step(0b1110, 3 * 880)]
  expect first_slot([255; 9]) == [step(0b11_1111_1110, 9 * 880)]
}

test "dimmer lights drop out first" {
  expect first_slot([255, 1, 0, 128]) == [step(0b10110, 3), step(0b10010, 2 * 221), step(0b10, 658)]
}

test "a slot lasts as long as its doses add up to" (levels: [Level; 9]) {
  expect first_slot(levels).sum(step => step.ticks) == levels.sum(level => Int(dose(level)))
}
