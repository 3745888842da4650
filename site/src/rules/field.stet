// A field is one puzzle. Its level and its number settle everything that's on its plates.
import json { Json }

// `dust` is for each plate, `speed` is the wanderer's slowest, and `longest_gap` is in nights.
// Links and saved hunts depend on these figures, so add a level rather than change one.
pub table Level | title: Str | stars: Int | variables: Int | dust: Int | speed: Int
    | longest_gap: Int {
  bright | "Bright field" | 280 | 3  | 3  | 38 | 1
  survey | "Survey field" | 520 | 7  | 9  | 26 | 2
  deep   | "Deep field"   | 820 | 12 | 16 | 20 | 3
}

pub Level is Json

pub const most_fields = 99_999

pub type FieldNumber = Int where 1 <= it <= most_fields

pub data Field { level: Level, number: FieldNumber }
pub Field is Json

// How a field is written in a link, such as "survey-4821".
pub fn Field.code(self) -> Text { "{@level.name}-{@number}" }

pub fn Field.from_code(code: Str) -> Field? {
  (level, some(number)) = code.cut('-') else return none
  Field { level: try Level.from_name(level), number: try FieldNumber.of(try number.to_int()) }
}

// No two fields have the same seed.
pub fn Field.seed(self) -> Int { @number * 10 + Int(@level) }

test "a code reads back as the same field" (field: Field) {
  expect Field.from_code(field.code()) == field
}

test "a link from the first version names the same field" {
  expect Field.from_code("bright-1") == Field { level: :bright, number: 1 }
  expect Field.from_code("survey-4821") == Field { level: :survey, number: 4821 }
  expect Field.from_code("deep-99999") == Field { level: :deep, number: 99_999 }
}

test "a damaged code isn't a field" {
  code = each("", "deep", "deep-", "deep-0", "deep-100000", "deep-1x", "shallow-12", "deep--3")
  expect Field.from_code(code) is none
}
