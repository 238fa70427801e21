// How far one key press moves something along.
pub type Step = Int where -1 <= it <= 1
