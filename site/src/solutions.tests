// Work that makes all of a family's choices turn out well. A separate program found these.
import ./families { Family }
import ./ring { Work }

pub fn solution(family: Family) -> List<Work> {
  match family.surname {
    "Ashdown" => [
      :cut(2, 1), :engrave(1, [:not_, :wait, :go]), :cut(3, 2),
      :engrave(6, [:family, :shun]), :cut(2, 2), :engrave(0, [:love, :heals]),
    ]
    "Marrable" => [
      :engrave(2, [:wander]), :cut(2, 1), :cut(4, 1),
      :engrave(0, [:never_]), :engrave(2, [:solitude]), :cut(2, 2),
    ]
    "Quill" => [
      :cut(4, 2), :engrave(5, [:and_, :never_]), :cut(4, 1),
      :cut(3, 1), :engrave(3, [:gold, :go]), :engrave(0, [:spend, :wait]),
    ]
    "Penhallow" => [
      :engrave(4, [:gold, :shun]), :cut(4, 1), :engrave(0, [:but, :romance]),
      :cut(2, 2), :cut(3, 2), :engrave(1, [:lasts, :luck]),
    ]
    else => panic("that isn't one of the four")
  }
}
