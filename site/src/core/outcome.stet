// How one game ended, as one of its two teams would tell it.
import json { Json }

// No intramural sport scores in the thousands, so a longer number is a slip of the hand.
pub const max_score = 999

pub type Score = Int where 0 <= it <= max_score, "A score is from 0 to 999."

pub type Outcome =
  | played(ours: Score, theirs: Score)
  | forfeit_win
  | forfeit_loss
  | double_forfeit
  | canceled

pub Outcome is Json

// The same game, as the other team would tell it.
pub fn Outcome.mirrored(self) -> Outcome {
  match self {
    :played(ours, theirs) => :played(theirs, ours)
    :forfeit_win => :forfeit_loss
    :forfeit_loss => :forfeit_win
    :double_forfeit => :double_forfeit
    :canceled => :canceled
  }
}

// A forfeit is kept apart from a loss, since a league may charge more for it.
pub type Verdict = win | tie | loss | forfeit | no_game

pub fn Outcome.verdict(self) -> Verdict {
  match self {
    :played(ours, theirs) if ours > theirs => :win
    :played(ours, theirs) if ours < theirs => :loss
    :played(_, _) => :tie
    :forfeit_win => :win
    :forfeit_loss | :double_forfeit => :forfeit
    :canceled => :no_game
  }
}

pub proof fn both_sides_tell_one_story(outcome: Outcome) {
  claim outcome.mirrored().mirrored() == outcome
  claim if outcome.verdict() is :win { outcome.mirrored().verdict() is :loss | :forfeit }
  claim if outcome.verdict() is :loss { outcome.mirrored().verdict() is :win }
  claim (outcome.verdict() is :tie) == (outcome.mirrored().verdict() is :tie)
  claim (outcome.verdict() is :no_game) == (outcome.mirrored().verdict() is :no_game)
}
