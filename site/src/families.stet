// The families whose rings come to the shop.
import json { Json }
import ./reading { Temperament }
import ./ring { Girth, Ring }
import ./words { Course, Matter, words_of }

pub const wedding_year = 1790

// The heirs are a woman and a man by turns, in every family.
const years = [1818, 1849, 1883, 1921, 1958, 1997]

pub table Family | surname: Str | bride: Str | groom: Str | home: Str | girth: Girth | motto: Str {
  ashdown        | "Ashdown"    | "Hester"   | "Tom"      | "Rye"     | 42           | "trust love never leave home keep gold"
  marrable       | "Marrable"   | "Susannah" | "Ned"      | "Ludlow"  | 41           | "keep family and love never follow luck"
  quill          | "Quill"      | "Bridget"  | "Con"      | "Kinsale" | 46           | "fear not love travel but never spend gold"
  penhallow      | "Penhallow"  | "Jenifer"  | "Digory"   | "Fowey"   | 38           | "love never lies seek home not gold"
}

pub Family is Json

// `best` has the courses that would turn out well for them, which only the goldsmith can see.
pub data Heir {
  generation: Int,
  name: Text,
  temperament: Temperament,
  girth: Girth,
  best: [Course; 3],
}

fn heir(
  generation: Int,
  name: Str,
  temperament: Temperament,
  girth: Girth,
  best: [Course; 3],
) -> Heir {
  Heir { generation, name, temperament, girth, best }
}

pub fn Heir.year(self) -> Int { years[@generation - 1] }

pub fn Heir.best_course(self, matter: Matter) -> Course { @best[Int(matter)] }

pub fn Heir.is_woman(self) -> Bool { @generation % 2 == 1 }

pub fn Heir.they(self) -> Text {
  if @is_woman() { "she" } else { "he" }
}

pub fn Heir.them(self) -> Text {
  if @is_woman() { "her" } else { "him" }
}

pub fn Heir.their(self) -> Text {
  if @is_woman() { "her" } else { "his" }
}

pub fn Family.wedding_ring(self) -> Ring {
  claim result.girth == @girth and result.inscription.map(it => it.word) == words_of(@motto)

  Ring(@girth, words_of(@motto)) catch _ { panic("the motto doesn't fit its band") }
}

// Every family can have all of its choices turn out well, and solutions.tests shows how.
pub fn Family.heirs(self) -> List<Heir> {
  match self {
    :ashdown => [
      heir(1, "Ada", :timid, 36, [:marry, :save, :leave]),
      heir(2, "Jasper", :lavish, 48, [:marry, :save, :stay]),
      heir(3, "Lettie", :romantic, 40, [:refuse, :save, :stay]),
      heir(4, "Walter", :thrifty, 53, [:refuse, :spend, :stay]),
      heir(5, "Joan", :aloof, 44, [:refuse, :spend, :leave]),
      heir(6, "Robin", :restless, 56, [:marry, :spend, :leave]),
    ]
    :marrable => [
      heir(1, "Kitty", :restless, 52, [:marry, :save, :leave]),
      heir(2, "Edmund", :aloof, 42, [:marry, :spend, :leave]),
      heir(3, "Flora", :lavish, 35, [:marry, :spend, :stay]),
      heir(4, "Cecil", :timid, 46, [:marry, :spend, :leave]),
      heir(5, "Maureen", :thrifty, 56, [:refuse, :spend, :leave]),
      heir(6, "Theo", :romantic, 45, [:refuse, :save, :stay]),
    ]
    :quill => [
      heir(1, "Honora", :aloof, 38, [:marry, :spend, :leave]),
      heir(2, "Fintan", :restless, 50, [:marry, :spend, :stay]),
      heir(3, "Agnes", :thrifty, 41, [:refuse, :spend, :stay]),
      heir(4, "Lorcan", :romantic, 34, [:refuse, :save, :stay]),
      heir(5, "Nuala", :timid, 45, [:marry, :save, :leave]),
      heir(6, "Declan", :lavish, 56, [:refuse, :spend, :leave]),
    ]
    :penhallow => [
      heir(1, "Loveday", :romantic, 49, [:marry, :save, :leave]),
      heir(2, "Silas", :thrifty, 40, [:refuse, :save, :leave]),
      heir(3, "Tamsin", :restless, 52, [:marry, :save, :leave]),
      heir(4, "Arthur", :timid, 43, [:marry, :spend, :stay]),
      heir(5, "Morwenna", :lavish, 35, [:refuse, :spend, :stay]),
      heir(6, "Jory", :aloof, 47, [:marry, :save, :stay]),
    ]
  }
}
