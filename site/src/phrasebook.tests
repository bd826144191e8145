// Every clause that a ring can say, and what it means in English. This is a second opinion, so it's
// written out from the words themselves, and must never be derived from the tables that it checks.
import ./words { Course, Matter }

// The words that are advice by themselves.
const deeds: List<(Text, Course)> = [
  ("love", :marry), ("marry", :marry), ("wait", :refuse), ("spend", :spend), ("gamble", :spend),
  ("save", :save), ("go", :leave), ("leave", :leave), ("wander", :leave), ("travel", :leave),
  ("stay", :stay),
]

// What someone does who prizes each thing.
const things: List<(Text, Course)> = [
  ("love", :marry), ("romance", :marry), ("solitude", :refuse), ("luck", :spend), ("gold", :save),
  ("thrift", :save), ("travel", :leave), ("home", :stay), ("family", :stay),
]

// The verbs and the verdicts, and whether each is in favour of its thing.
const verbs: List<(Text, Bool)> = [
  ("love", true), ("keep", true), ("seek", true), ("trust", true), ("follow", true),
  ("save", true), ("go", true), ("stay", true),
  ("fear", false), ("shun", false), ("forget", false), ("leave", false), ("spend", false),
]

const verdicts: List<(Text, Bool)> = [
  ("lasts", true), ("heals", true), ("fades", false), ("lies", false), ("hurts", false),
]

fn objects_of(verb: Str) -> List<(Text, Course)> {
  match verb {
    "spend" | "save" => [("gold", :save)]
    "go" | "stay" => [("home", :stay)]
    else => things
  }
}

pub table matter_of(course: Course) -> Matter {
  :marry or :refuse => :love
  :spend or :save   => :money
  :leave or :stay   => :home
}

// What the page calls each course.
pub table doing(course: Course) -> Str {
  :marry  => "marry"
  :refuse => "stay single"
  :spend  => "spend"
  :save   => "save"
  :leave  => "leave home"
  :stay   => "stay home"
}

pub fn against(course: Course) -> Course {
  Course.all.first_where(other => other != course and matter_of(other) == matter_of(course))
    else panic("every matter has two courses")
}

fn taking_sides(is_in_favour: Bool, course: Course) -> Course {
  if is_in_favour { course } else { against(course) }
}

// A clause as it's printed, and the courses that it urges, in the order that it comes to them.
pub data Saying { text: Text, urges: List<Course> }

pub fn Saying.words(self) -> Text { @text.replace(",", "") }

pub fn Saying.advice_on(self, matter: Matter) -> Course? {
  @urges.first_where(course => matter_of(course) == matter)
}

fn saying(text: Str, urges: [Course]) -> Saying { Saying { text, urges } }

fn deed_sayings(deed: Str, course: Course) -> List<Saying> {
  [
    saying(deed, [course]),
    saying("never {deed}", [against(course)]),
    saying("{deed} not", [against(course)]),
    saying("{deed} never", [against(course)]),
  ]
}

fn thing_sayings(thing: Str, prized: Course) -> List<Saying> {
  var found = List<Saying>()
  for (verdict, is_in_favour) in verdicts {
    course = taking_sides(is_in_favour, prized)
    found.push(saying("{thing} {verdict}", [course]))
    found.push(saying("{thing} never {verdict}", [against(course)]))
    found.push(saying("{thing} {verdict} not", [against(course)]))
  }

  for (rival, rival_prized) in things {
    found.push(saying("{thing} before {rival}", [prized, against(rival_prized)]))
  }

  found
}

fn verb_sayings(verb: Str, is_in_favour: Bool) -> List<Saying> {
  var found = List<Saying>()
  for (thing, prized) in objects_of(verb) {
    course = taking_sides(is_in_favour, prized)
    found.push(saying("{verb} {thing}", [course]))
    found.push(saying("never {verb} {thing}", [against(course)]))
    found.push(saying("{verb} not {thing}", [against(course)]))
    found.push(saying("{verb} {thing} never", [against(course)]))

    for (other, other_prized) in objects_of(verb) {
      second = taking_sides(is_in_favour, other_prized)
      found.push(saying("{verb} {thing} and {other}", [course, second]))
      found.push(saying("never {verb} {thing} and {other}", [against(course), against(second)]))
      found.push(saying("{verb} not {thing} and {other}", [against(course), against(second)]))
      found.push(saying("{verb} {thing}, not {other}", [course, against(second)]))
      found.push(saying("{verb} {thing} before {other}", [course, against(second)]))
    }
  }

  found
}

pub const sayings: List<Saying> = deeds.flat_map(((deed, course)) => deed_sayings(deed, course))
  + things.flat_map(((thing, prized)) => thing_sayings(thing, prized))
  + verbs.flat_map(((verb, is_in_favour)) => verb_sayings(verb, is_in_favour))
