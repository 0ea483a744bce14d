import ../rules/design { Weight }
import ../rules/parts { WaterLevel }

expect read_number<Int>(" 12,000 ") == 12_000
expect read_number<WaterLevel>(".5") == 0.5 and read_number<WaterLevel>("−0.10") == -0.1

expect read_number<WaterLevel>(
  each("1,5", "0,005", "1.2,5", "1.234", "11", "", "NaN", "1e99")
) fails Misfit { .. }

test "what a field shows reads back the same" (level: WaterLevel) {
  expect read_number<WaterLevel>(json.encode(level)) == level
}

expect read_number<Weight>("0.001") == 0.001 and read_number<Weight>("200") == 200
expect read_number<Weight>(each("0", "0.0005", "5.0001", "200.001")) fails Misfit { .. }

test "every weight reads back the same" (weight: Weight) {
  expect read_number<Weight>(json.encode(weight)) == weight
}
