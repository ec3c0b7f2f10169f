// Numbers and lists as they're written in English.
import ./rules { Figure }

pub fn ordinal(number: Int) -> Text {
  suffix = match number % 10 {
    _ if 11 <= number % 100 <= 13 => "th"
    1 => "st"
    2 => "nd"
    3 => "rd"
    else => "th"
  }

  "{number}{suffix}"
}

// This uses a real minus sign, which is as wide as a plus.
pub fn number(amount: Int) -> Text {
  if amount < 0 { "−{-amount}" } else { "{amount}" }
}

pub fn signed(amount: Int) -> Text {
  if amount > 0 { "+{amount}" } else { number(amount) }
}

pub fn figure(kind: Figure, amount: Int) -> Text {
  if kind is :difference { signed(amount) } else { number(amount) }
}

pub fn points(amount: Int) -> Text {
  if amount.abs() == 1 { "{number(amount)} point" } else { "{number(amount)} points" }
}

pub fn listed(items: [Text]) -> Text {
  last = items.last() else return ""
  if items.size == 1 { last } else { "{items[..items.size - 1].join(", ")} and {last}" }
}

expect [1, 2, 3, 4, 11, 12, 13, 21].map(ordinal).join(" ") == "1st 2nd 3rd 4th 11th 12th 13th 21st"
expect [-2, 0, 2].map(signed) == ["−2", "0", "+2"]
expect [-1, 0, 1].map(points) == ["−1 point", "0 points", "1 point"]
expect listed(["A"]) == "A" and listed(["A", "B", "C"]) == "A, B and C"
