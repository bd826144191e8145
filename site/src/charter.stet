// The rules that a founded family has to keep, whether it was dealt here or came in a link.
import unicode
import ./chronicle { Chronicle }
import ./families { Family, Heir }
import ./grammar { is_sentence, parse }
import ./names { fault_in }
import ./ring { Work }
import ./words { Matter }

// A family, and work that's said to make all of its choices turn out well. Finding such work could
// take hours and checking it takes a moment, so it goes wherever the family does.
pub data Founding { family: Family, solution: List<Work> }

// A founding that keeps the rules. Those that the four keep too are in Family's `where`.
pub type Charter { pub readonly founding: Founding }
  // All 18 choices can turn out well.
  claim Chronicle(@founding.family, @founding.solution).blessings() == 18
  // Its names are ones that the form would accept, and have been trimmed.
  claim @founding.family.is_well_named()
    and @founding.family.renamed(@founding.family.names()) == @founding.family
  // Nor can an heir's name be long enough to hold up the page.
  claim every heir in @founding.family.heirs { heir.name.char_count() <= 500 }
  claim {
    family = @founding.family
    heirs = family.heirs

    is_sentence(family.motto)
      and family.girth == max(family.motto.sum(word => word.width()), 34)
      and saws_in(family) == 3
      and every i, heir in heirs {
        (any matter: Matter { heir.best_course(matter) != heir.temperament.leaning(matter) })
          and (i == 0 or heir.best != heirs[i - 1].best)
          and every other in heirs[..i] {
            other.name != heir.name and other.temperament != heir.temperament
          }
      }
  }

// Gives none if the founding breaks a rule.
pub fn Charter.granted(founding: Founding) -> Charter? {
  claim if result is some(charter) { charter.founding == founding }

  (family, heirs) = (founding.family, founding.family.heirs)
  names = [family.surname, family.bride, family.groom, family.town] + heirs.map(heir => heir.name)
  if names.any(name => name != unicode.trim(name) or fault_in(name) is not none) { return none }
  if parse(family.motto) is none { return none }
  if family.girth != max(family.motto.sum(word => word.width()), 34) { return none }
  if saws_in(family) != 3 { return none }

  for i, heir in heirs {
    if not can_follow(heir, heirs[..i]) { return none }
  }

  if founding.solution.size != heirs.size { return none }
  if Chronicle(family, founding.solution).blessings() != 18 { return none }
  Charter { founding }
}

fn saws_in(family: Family) -> Int {
  girths = [family.girth] + family.heirs.map(heir => heir.girth)
  List.filled_by(family.heirs.size, i => girths[i + 1] < girths[i]).count(is_smaller => is_smaller)
}

// Whether the heir needs advice, and is unlike those who came before.
pub fn can_follow(heir: Heir, elders: [Heir]) -> Bool {
  Matter.all.any(matter => heir.best_course(matter) != heir.temperament.leaning(matter))
    and elders.last()?.best != heir.best
    and elders.all(elder => elder.name != heir.name and elder.temperament != heir.temperament)
}
