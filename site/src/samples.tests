// Weddings and families that the tests share.
import random
import ./charter { Charter }
import ./dealer { deal }
import ./families { Family, the_four }
import ./grammar { parse }
import ./names { Names }
import ./plain_reader { random_circle }
import ./wedding { Motto, Wedding }
import ./words { words_of }

pub const jones_names = Names { surname: " Jones ", bride: "Mair", groom: "Owen", town: "Tenby" }

pub fn wedding_with(motto: Str) -> Wedding {
  Wedding { names: jones_names, motto: words_of(motto) }
}

pub fn random_motto(seed: u64) -> Motto {
  var rng = random.new(seed)
  loop {
    words = random_circle(edit rng)
    if parse(words) is not none { return words }
  }
}

pub fn charter_for(motto: Str, seed: u64 = 1) -> Charter { deal(wedding_with(motto), seed) }

// One of the four, or as often one that's founded.
pub fn sample_family(pick: u32) -> Family {
  if pick % 8 < 4 { return the_four[pick % 8] }
  deal(Wedding { ..wedding_with(""), motto: random_motto(pick) }, pick).founding.family
}
