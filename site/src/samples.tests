// Weddings and families that the tests share.
import ./families { Family, the_four }
import ./wedding { Wedding }
import ./words { words_of }

pub fn wedding_with(motto: Str) -> Wedding {
  Wedding { surname: " Jones ", bride: "Mair", groom: "Owen", town: "Tenby", motto: words_of(motto) }
}

pub fn sample_family(pick: u32) -> Family { the_four[pick % 4] }
