// Why a search that's certain has found the same pixels as the usual rises would.

part of dead

proof fn windows_decide(search: Search, rule: Rule) {
  require search.is_certain(), rule.has_usual_rises_of(search.searched)
  require rule.shots == search.shots

  spec guessed = at_most(search.shots, search.usual)
  claim dead_places(search.searched, rule) == dead_places(search.searched, guessed)

  prove every capture in 0..search.shots.size {
    if judges(search.shots, capture) {
      every risen in rises_to(search.searched, search.shots, capture) {
        (4 * risen <= rule.usual[capture]) == (4 * risen <= search.usual[capture].high)
      }
    }
  } by {
    window_decides(
      search.sums[capture],
      rises_to(search.searched, search.shots, capture),
      search.usual[capture],
      rule.usual[capture],
    )
  }

  prove every pixel in search.searched { rule.is_dead(pixel) == guessed.is_dead(pixel) }
}

proof fn window_decides(sums: Sums, rises: [Int], window: Window, usual: u16) {
  require sums.are_of(rises, window), sums.are_certain(), is_usual_rise(rises, usual)
  require every risen in rises { risen >= 0 }

  claim every risen in rises { (4 * risen <= usual) == (4 * risen <= window.high) }

  // If nothing rises, every pixel is dark. Otherwise the sums put the usual rise in the window.
  if sums.total != 0 {
    if usual < window.low { sides_cover_all(rises, usual, window.low) }
    if usual > window.high { sides_cover_all(rises, window.high, usual) }
  }
}

proof fn sides_cover_all(rises: [Int], low: u16, high: u16) {
  require low < high, every risen in rises { risen >= 0 }

  claim rise_above(rises, low) + rise_below(rises, high) >= rises.sum()
}

proof fn usual_is_at_most(rises: [Int], limit: u16) {
  require every risen in rises { risen >= 0 }
  require 2 * rise_above(rises, limit) <= rises.sum()
  decreases limit

  claim any usual: u16 { is_usual_rise(rises, usual) }

  if limit > 0 and 2 * rise_above(rises, u16(limit - 1)) <= rises.sum() {
    usual_is_at_most(rises, u16(limit - 1))
  } else {
    prove if limit > 0 {
      rise_below(rises, limit) + rise_above(rises, u16(limit - 1)) == rises.sum()
    }
  }
}

proof fn sums_join(
  sums: Sums,
  pixels: [Pixel],
  more: Sums,
  next: [Pixel],
  shots: [Shot],
  capture: Int,
  usual: Window,
) {
  require sums.are_of(rises_to(pixels, shots, capture), usual),
    more.are_of(rises_to(next, shots, capture), usual)

  claim sums.plus(more).are_of(rises_to(pixels + next, shots, capture), usual)
}
