// The mention that the writer is considering, whose people are ringed in the picture of the office.
import ../rules/mention { Mention }

pub var mention: Mention? = none

pub fn point_at(considered: Mention?) { @mention = considered }
