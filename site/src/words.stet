// How the page puts musical things, for someone who doesn't read music.
import ./round { Choir }

pub fn numeral(choir: Choir) -> Str { ["I", "II", "III", "IV", "V", "VI", "VII", "VIII"][choir] }
