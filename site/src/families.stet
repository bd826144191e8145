// The families whose rings come to the shop.
import bytes { Bytes }
import json { Json }
import unicode
import ./names { Names }
import ./reading { Temperament }
import ./ring { Girth, Ring }
import ./words { Course, Matter, Word, words_of }

pub const wedding_year = 1790

// The heirs are a woman and a man by turns, in every family.
const years = [1818, 1849, 1883, 1921, 1958, 1997]

// The `where` has what the page relies on, whoever made the family.
pub data Family {
  surname: Text,
  bride: Text,
  groom: Text,
  town: Text,
  girth: Girth,
  motto: List<Word>,
  heirs: List<Heir>,
} where motto.sum(word => word.width()) <= girth and is_line_of_heirs(girth, heirs)

// Saves and links have the town under the name that it had at first.
Family is Json, Bytes { town as "home" }

// Six generations in turn, each with a size that's 6 to 13 mm from the ring before, and with a best
// course in each matter.
fn is_line_of_heirs(girth: Girth, heirs: [Heir]) -> Bool {
  if heirs.size != years.size { return false }

  for i, it in heirs {
    before = if i == 0 { girth } else { heirs[i - 1].girth }
    if it.generation != i + 1 or (it.girth - before).abs() is not 6..=13 { return false }
    if Matter.all.any(matter => it.best_course(matter).matter != matter) { return false }
  }

  true
}

// `best` has the courses that would turn out well for them, which only the goldsmith can see.
pub data Heir {
  generation: Int,
  name: Text,
  temperament: Temperament,
  girth: Girth,
  best: [Course; 3],
}

fn heir(
  generation: Int,
  name: Str,
  temperament: Temperament,
  girth: Girth,
  best: [Course; 3],
) -> Heir {
  Heir { generation, name, temperament, girth, best }
}

pub fn Heir.year(self) -> Int { years[@generation - 1] }

pub fn Heir.best_course(self, matter: Matter) -> Course { @best[Int(matter)] }

pub fn Heir.is_woman(self) -> Bool { @generation % 2 == 1 }

pub fn Heir.they(self) -> Text {
  if @is_woman() { "she" } else { "he" }
}

pub fn Heir.them(self) -> Text {
  if @is_woman() { "her" } else { "him" }
}

pub fn Heir.their(self) -> Text {
  if @is_woman() { "her" } else { "his" }
}

// A family with the names that were typed for it, trimmed.
pub fn Family.new(names: Names, girth: Girth, motto: [Word], heirs: [Heir]) -> Family {
  Family {
    surname: names.trimmed(:surname),
    bride: names.trimmed(:bride),
    groom: names.trimmed(:groom),
    town: names.trimmed(:town),
    girth,
    motto,
    heirs,
  }
}

pub fn Family.wedding_ring(self) -> Ring {
  claim result.girth == @girth and result.inscription.map(it => it.word) == @motto

  Ring(@girth, @motto) catch _ { panic("the motto doesn't fit its band") }
}

pub fn Family.names(self) -> Names {
  Names { surname: @surname, bride: @bride, groom: @groom, town: @town }
}

// Whether each of the four names is 1 to 30 characters, and at most 500 code points.
pub spec fn Family.is_well_named(self) -> Bool {
  every name in [@surname, @bride, @groom, @town] {
    not name.is_empty() and unicode.grapheme_count(name) <= 30 and name.char_count() <= 500
  }
}

// Whether the two differ in nothing but those names.
pub spec fn Family.is_same_line_as(self, other: Family) -> Bool {
  @girth == other.girth and @motto == other.motto and @heirs == other.heirs
}

pub fn Family.renamed(self, names: Names) -> Family {
  claim result.is_same_line_as(self)
  claim (result.surname, result.town) == (unicode.trim(names.surname), unicode.trim(names.town))
  claim (result.bride, result.groom) == (unicode.trim(names.bride), unicode.trim(names.groom))
  claim result.is_well_named() == names.are_in_order()

  Family(names, @girth, @motto, @heirs)
}

// The surname in the plural.
pub fn Family.plural(self) -> Text {
  small = @surname.lower_ascii()
  takes_es = ["s", "x", "z", "ch", "sh"].any(ending => small.ends_with(ending))
  if takes_es { "{@surname}es" } else { "{@surname}s" }
}

// The families that everyone has. In each, all of the choices can turn out well, and
// solutions.tests shows how.
pub const the_four: List<Family> = [ashdowns, marrables, quills, penhallows]

pub const ashdowns = Family {
  surname: "Ashdown",
  bride: "Hester",
  groom: "Tom",
  town: "Rye",
  girth: 42,
  motto: words_of("trust love never leave home keep gold"),
  heirs: [
    heir(1, "Ada", :timid, 36, [:marry, :save, :leave]),
    heir(2, "Jasper", :lavish, 48, [:marry, :save, :stay]),
    heir(3, "Lettie", :romantic, 40, [:refuse, :save, :stay]),
    heir(4, "Walter", :thrifty, 53, [:refuse, :spend, :stay]),
    heir(5, "Joan", :aloof, 44, [:refuse, :spend, :leave]),
    heir(6, "Robin", :restless, 56, [:marry, :spend, :leave]),
  ],
}

pub const marrables = Family {
  surname: "Marrable",
  bride: "Susannah",
  groom: "Ned",
  town: "Ludlow",
  girth: 41,
  motto: words_of("keep family and love never follow luck"),
  heirs: [
    heir(1, "Kitty", :restless, 52, [:marry, :save, :leave]),
    heir(2, "Edmund", :aloof, 42, [:marry, :spend, :leave]),
    heir(3, "Flora", :lavish, 35, [:marry, :spend, :stay]),
    heir(4, "Cecil", :timid, 46, [:marry, :spend, :leave]),
    heir(5, "Maureen", :thrifty, 56, [:refuse, :spend, :leave]),
    heir(6, "Theo", :romantic, 45, [:refuse, :save, :stay]),
  ],
}

pub const quills = Family {
  surname: "Quill",
  bride: "Bridget",
  groom: "Con",
  town: "Kinsale",
  girth: 46,
  motto: words_of("fear not love travel but never spend gold"),
  heirs: [
    heir(1, "Honora", :aloof, 38, [:marry, :spend, :leave]),
    heir(2, "Fintan", :restless, 50, [:marry, :spend, :stay]),
    heir(3, "Agnes", :thrifty, 41, [:refuse, :spend, :stay]),
    heir(4, "Lorcan", :romantic, 34, [:refuse, :save, :stay]),
    heir(5, "Nuala", :timid, 45, [:marry, :save, :leave]),
    heir(6, "Declan", :lavish, 56, [:refuse, :spend, :leave]),
  ],
}

pub const penhallows = Family {
  surname: "Penhallow",
  bride: "Jenifer",
  groom: "Digory",
  town: "Fowey",
  girth: 38,
  motto: words_of("love never lies seek home not gold"),
  heirs: [
    heir(1, "Loveday", :romantic, 49, [:marry, :save, :leave]),
    heir(2, "Silas", :thrifty, 40, [:refuse, :save, :leave]),
    heir(3, "Tamsin", :restless, 52, [:marry, :save, :leave]),
    heir(4, "Arthur", :timid, 43, [:marry, :spend, :stay]),
    heir(5, "Morwenna", :lavish, 35, [:refuse, :spend, :stay]),
    heir(6, "Jory", :aloof, 47, [:marry, :save, :stay]),
  ],
}
