// How the page puts musical things, for someone who doesn't read music.
import ./entrances { Trial }
import ./round { Choir }

pub fn numeral(choir: Choir) -> Str { ["I", "II", "III", "IV", "V", "VI", "VII", "VIII"][choir] }

pub fn delay_words(delay: Int) -> Text {
  if delay == 0 { "first" } else { "{delay.with_noun("beat", "beats")} later" }
}

pub fn shift_words(shift: Int) -> Text {
  if shift == 0 { return "as drawn" }
  "{shift.abs().with_noun("step", "steps")} {if shift > 0 { "up" } else { "down" }}"
}

pub fn trial_words(trial: Trial) -> Text {
  clashes = trial.clashes.with_noun("clash", "clashes")
  "{delay_words(trial.entrance.delay)}, {shift_words(trial.entrance.shift)}: {clashes}"
}
