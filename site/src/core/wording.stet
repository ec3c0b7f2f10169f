// Numbers and lists as they're written in English.
import ./average
import ./rules { Measure, Rules }

pub fn ordinal(number: Int) -> Text {
  suffix = match number % 10 {
    _ if 11 <= number % 100 <= 13 => "th"
    1 => "st"
    2 => "nd"
    3 => "rd"
    else => "th"
  }

  "{number}{suffix}"
}

// This uses a real minus sign, which is as wide as a plus.
pub fn number(amount: Int) -> Text {
  if amount < 0 { "−{-amount}" } else { "{amount}" }
}

pub fn signed(amount: Int) -> Text {
  if amount > 0 { "+{amount}" } else { number(amount) }
}

pub fn decimal(parts: Int) -> Text { average.text(parts).replace("-", "−") }

// A team's value by a measure, which is a total or an average.
pub fn figure(rules: Rules, measure: Measure, amount: Int) -> Text {
  digits = if rules.is_averaged(measure) { decimal(amount) } else { number(amount) }
  if measure.figure is :difference and amount > 0 { "+{digits}" } else { digits }
}

// What goes after a measure's name or its value, to say that it's an average.
pub fn per_game(rules: Rules, measure: Measure) -> Str {
  if rules.is_averaged(measure) { " per game" } else { "" }
}

pub fn standing(rules: Rules, amount: Int) -> Text {
  if rules.ranks_per_game() { "{decimal(amount)} points per game" } else { points(amount) }
}

pub fn points(amount: Int) -> Text {
  if amount.abs() == 1 { "{number(amount)} point" } else { "{number(amount)} points" }
}

pub fn listed(items: [Text]) -> Text {
  last = items.last() else return ""
  if items.size == 1 { last } else { "{items[..items.size - 1].join(", ")} and {last}" }
}

expect [1, 2, 3, 4, 11, 12, 13, 21].map(ordinal).join(" ") == "1st 2nd 3rd 4th 11th 12th 13th 21st"
expect [-2, 0, 2].map(signed) == ["−2", "0", "+2"]
expect [-1, 0, 1].map(points) == ["−1 point", "0 points", "1 point"]
expect listed(["A"]) == "A" and listed(["A", "B", "C"]) == "A, B and C"
