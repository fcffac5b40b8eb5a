// An at sign in a link is part of the address, and mentions no one.
import ./message { Cell, cell_at, is_in_word }
import ./silence { is_at }

// Whether a link has begun before this position, and hasn't ended.
pub fn is_in_link(cells: [Cell], at: Size) -> Bool {
  require at <= cells.size
  claim if follows_scheme(cells, at) { result }
  claim if cell_at(cells, at - 1).is_space() { not result }
  claim if cell_at(cells, at - 2) is :chip(_) and is_at(cells, at, '@') { not result }

  for earlier in reverse 0..at {
    if not (cells[earlier] is :letter('!'..='~') or is_in_word(cells, earlier)) { return false }
    if is_sign_of_link(cells, earlier) { return true }
  }

  false
}

// There's a "://" before this position, with only visible ASCII since.
pub spec fn follows_scheme(cells: [Cell], at: Int) -> Bool {
  at <= cells.size and any colon in 0..at {
    is_at(cells, colon, ':')
      and is_at(cells, colon + 1, '/')
      and is_at(cells, colon + 2, '/')
      and every i in colon..at { cells[i] is :letter('!'..='~') }
  }
}

// The signs are "://", "www.", "/?", and a host with more after it, as in "x.com/" or "x.com?u".
fn is_sign_of_link(cells: [Cell], at: Size) -> Bool {
  next = cell_at(cells, at + 1)
  match cells[at] {
    :letter(':') => next.is_letter('/') and cell_at(cells, at + 2).is_letter('/')
    :letter('.') =>
      is_in_word(cells, at + 1) and at >= 3 and cells[at - 3..at].all(cell => cell.is_letter('w'))
    :letter('/') => next.is_letter('?') or follows_host(cells, at)
    :letter('?' | '#') => is_in_word(cells, at + 1) and follows_host(cells, at)
    else => false
  }
}

fn follows_host(cells: [Cell], at: Size) -> Bool {
  var dot: Int = at - 1
  while is_in_word(cells, dot) {
    invariant dot < at and every passed in dot + 1..at { is_in_word(cells, passed) }

    dot -= 1
  }

  cell_at(cells, dot).is_letter('.') and is_in_word(cells, dot - 1) and at - dot > 2
}
