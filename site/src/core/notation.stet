// What staff type in a cell, and what the cell shows.
import unicode
import ./outcome { Outcome, Score, max_score }

pub const codes: List<Outcome> = [:forfeit_win, :forfeit_loss, :double_forfeit, :canceled]

pub type Mistake = unclear_forfeit | score_too_high | unreadable

pub fn Mistake.advice(self) -> Text {
  match self {
    :unclear_forfeit =>
      "Who forfeited? Type FW if this row's team won, FL if it lost, or FF for both."
    :score_too_high => "A score can't be over {max_score}."
    :unreadable => "Type both scores, such as 3-1, or one of FW, FL, FF and C."
  }
}

pub fn write(outcome: Outcome) -> Text {
  match outcome {
    :played(ours, theirs) => "{ours}–{theirs}"
    :forfeit_win => "FW"
    :forfeit_loss => "FL"
    :double_forfeit => "FF"
    :canceled => "C"
  }
}

// A blank cell is a game with no result yet, so it reads as none.
pub fn parse(typed: Str) -> Outcome? fails Mistake {
  text = unicode.trim(typed).upper_ascii()
  if text.is_empty() { return none }
  if text == "F" { fail Mistake.unclear_forfeit }
  if codes.first_where(code => write(code) == text) is some(code) { return code }

  dashed = text.replace("–", "-").replace("—", "-").replace(":", "-")
  (ours, some(theirs)) =
    dashed.cut(if dashed.has('-') { '-' } else { ' ' }) else fail Mistake.unreadable
  Outcome.played(parse_score(ours.trim()), parse_score(theirs.trim()))
}

fn parse_score(digits: Str) -> Score {
  if digits.is_empty() or not digits.bytes.all(byte => byte.is_digit()) { fail Mistake.unreadable }
  number = digits.to_int() else fail Mistake.score_too_high
  Score.of(number) else fail Mistake.score_too_high
}
