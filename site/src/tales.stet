// What life offers each generation. There are two tales for each matter, one where saying yes turns
// out well and one where saying no does. "HOME" stands for the town where the heir lives.
import unicode
import ./words { Course }

// `if_yes` and `if_no` say what comes of each answer. A tale about leaving has a `destination`.
pub data Tale { offer: Text, if_yes: Text, if_no: Text, destination: Text? = none }

// The tale as it's told to an heir who lives in `town`, and who can't be offered a move there.
pub fn Tale.told_in(self, town: Str) -> Tale {
  var tale = copy self
  if @destination is some(place) and plainly_spelled(place) == plainly_spelled(town) {
    tale.offer = @offer.replace(place, stand_in_for(place))
    tale.destination = stand_in_for(place)
  }

  Tale {
    ..tale,
    offer: tale.offer.replace("HOME", town),
    if_yes: @if_yes.replace("HOME", town),
    if_no: @if_no.replace("HOME", town),
  }
}

// Without capitals or accents, since someone who types "montreal" means Montréal.
fn plainly_spelled(town: Str) -> Text {
  var letters = ""
  for letter in unicode.nfd(unicode.name_key(town)).chars {
    if unicode.mark_category(letter) is none { letters.push_char(letter) }
  }

  letters
}

// Another place where the same tale could happen.
table stand_in_for(destination: Str) -> Str {
  "Edinburgh"     => "Durham"
  "Yorkshire"     => "Northumberland"
  "Halifax"       => "Boston"
  "San Francisco" => "Sacramento"
  "Zürich"        => "Geneva"
  "Panama"        => "Corinth"
  "Adelaide"      => "Perth"
  "Miami"         => "Tampa"
  "Montréal"      => "Toronto"
  "Hollywood"     => "Rome"
  "Lisbon"        => "Porto"
  "Houston"       => "Dallas"
  else            => panic("that destination has no stand-in")
}

pub fn tale_for(generation: Int, best: Course) -> Tale {
  match generation {
    1 => in_1818(best)
    2 => in_1849(best)
    3 => in_1883(best)
    4 => in_1921(best)
    5 => in_1958(best)
    6 => in_1997(best)
    else => panic("the chronicle has six generations")
  }
}

fn in_1818(best: Course) -> Tale {
  match best {
    :marry => Tale {
      offer: "A ferryman with a leaking boat and a sweet temper asks for her hand.",
      if_yes: "She marries him, and they laugh at the same four jokes for fifty years.",
      if_no: "She refuses him, and for the rest of her life goes round by the bridge.",
    }
    :refuse => Tale {
      offer: "A captain with fine whiskers and no known regiment asks for her hand.",
      if_yes: "She marries him. So, it turns out, has a lady in Bath.",
      if_no: "She refuses him, and reads of his trial over a very good breakfast.",
    }
    :spend => Tale {
      offer: "The old mill is going cheap, and would take every guinea she has.",
      if_yes: "She buys it, and three good harvests pay for it twice.",
      if_no: "She keeps her guineas in a stocking, and buys dear flour from the man who dared.",
    }
    :save => Tale {
      offer: "A gentleman is selling shares in a canal that will run uphill.",
      if_yes: "She buys forty, and is left with a part interest in a damp ditch.",
      if_no: "She keeps her purse shut, and is the only one in her pew with coal that winter.",
    }
    :leave => Tale {
      offer: "There is fever in HOME, and a cousin writes of a spare room in Edinburgh.",
      if_yes: "She takes the night coach, sick with nerves, and wakes to the best view of her life.",
      if_no: "She stays, catches the fever, and never again climbs a stair without resting.",
      destination: "Edinburgh",
    }
    :stay => Tale {
      offer: "A house in Yorkshire wants its fifth governess this year.",
      if_yes: "She goes north, and learns what the noise in the attic is.",
      if_no: "She stays in HOME and opens a school of her own, which still has her name over the door.",
      destination: "Yorkshire",
    }
  }
}

fn in_1849(best: Course) -> Tale {
  match best {
    :marry => Tale {
      offer: "The printer’s widow, who corrects his spelling, lets him know that he may ask.",
      if_yes: "He marries her, and is improved in every particular.",
      if_no: "He never asks. He keeps her notes in a drawer, and wears them out with reading.",
    }
    :refuse => Tale {
      offer: "An heiress wants a husband by Friday, to annoy her father.",
      if_yes: "He marries her. The father is delighted, and she never forgives either of them.",
      if_no: "He declines, and enjoys a long life of being asked to dinner.",
    }
    :spend => Tale {
      offer: "His oldest friend needs backing for a machine that folds envelopes.",
      if_yes: "He puts in all he has, just as the whole world takes to writing letters.",
      if_no: "He keeps his money, loses the friend, and thinks of it with every post.",
    }
    :save => Tale {
      offer: "Everyone he knows is buying shares in a railway that nobody has seen.",
      if_yes: "He buys in at the top. The railway consists of a map and a very good lunch.",
      if_no: "He sits on his money, and after the crash buys his stockbroker’s piano.",
    }
    :leave => Tale {
      offer: "The last works in HOME has shut, and a ship for Halifax needs a clerk.",
      if_yes: "He sails, and ends as harbourmaster, with a hat to prove it.",
      if_no: "He stays, and spends thirty years explaining what he could have been.",
      destination: "Halifax",
    }
    :stay => Tale {
      offer: "A handbill swears that the streets of San Francisco are gravelled with gold.",
      if_yes: "He goes, and digs for six years without finding enough to fill a tooth.",
      if_no: "He stays in HOME, and does handsomely by selling shovels to those who go.",
      destination: "San Francisco",
    }
  }
}

fn in_1883(best: Course) -> Tale {
  match best {
    :marry => Tale {
      offer: "A shy astronomer has named a comet after her, and hopes that she has noticed.",
      if_yes: "She marries him. They sit up late on the roof, and both live to see it come back.",
      if_no: "She turns him down. The comet comes back every nineteen years to remind her.",
    }
    :refuse => Tale {
      offer: "A poet says that he will die without her. He has also borrowed her umbrella.",
      if_yes: "She marries him, and takes in washing so that he can rest between sonnets.",
      if_no: "She refuses him. He lives to be ninety, and she gets the umbrella back.",
    }
    :spend => Tale {
      offer: "Her savings would just buy a camera, and the lease on a room with a skylight.",
      if_yes: "She spends the lot, and soon no baby is thought born until she has photographed it.",
      if_no: "She leaves the money in the bank, which fails on a Tuesday.",
    }
    :save => Tale {
      offer: "A medium offers to reach her late aunt, at five guineas a knock.",
      if_yes: "She pays until the money is gone. Her aunt was never so talkative in life.",
      if_no: "She keeps her guineas, and they put a new roof on just before the great gale.",
    }
    :leave => Tale {
      offer: "The medical school in Zürich will take women. Nobody in HOME will.",
      if_yes: "She goes, with two dresses and a dictionary, and delivers four thousand babies.",
      if_no: "She stays, arranges flowers, and is always right about what people died of.",
      destination: "Zürich",
    }
    :stay => Tale {
      offer: "A company wants typists for its canal at Panama, and is vague about the last ones.",
      if_yes: "She goes. The company fails, and the shivers return every autumn.",
      if_no: "She stays in HOME, and plants the orchard where everyone is married to this day.",
      destination: "Panama",
    }
  }
}

fn in_1921(best: Course) -> Tale {
  match best {
    :marry => Tale {
      offer: "The nurse who sat up with him in the war still writes every week.",
      if_yes: "He marries her, and in time he sleeps through the night.",
      if_no: "He means to answer properly. The letters come monthly, and then at Christmas.",
    }
    :refuse => Tale {
      offer: "A dancer proposes to him at four in the morning, and calls him Gerald.",
      if_yes: "He marries her. By the spring she has found the real Gerald.",
      if_no: "He says no and finds her a cab. They are the best of friends for forty years.",
    }
    :spend => Tale {
      offer: "The roller rink is for sale, and he can see it as a picture house.",
      if_yes: "He buys it, and the queue goes round the corner until television.",
      if_no: "He keeps his savings in German marks, and later papers the hall with them.",
    }
    :save => Tale {
      offer: "A charming man can double his money in ninety days, by means of postage coupons.",
      if_yes: "He hands it all over, and gets a postcard from Brazil.",
      if_no: "He keeps it in a cocoa tin, which feeds half the street through the Slump.",
    }
    :leave => Tale {
      offer: "The doctor says that his lungs want sun, and knows of a fruit farm near Adelaide.",
      if_yes: "He goes, turns brown, and is still up a ladder at eighty-six.",
      if_no: "He stays in HOME, and coughs through every winter that’s left to him.",
      destination: "Adelaide",
    }
    :stay => Tale {
      offer: "A brochure offers him ten acres of paradise near Miami, drawn at low tide.",
      if_yes: "He moves there, and visits his property by rowing boat.",
      if_no: "He stays in HOME and takes over the brass band, which wins the cup at last.",
      destination: "Miami",
    }
  }
}

fn in_1958(best: Course) -> Tale {
  match best {
    :marry => Tale {
      offer: "The man at the record shop has been putting things aside for her for three years.",
      if_yes: "She marries him, and they wear a pale circle in the kitchen floor with dancing.",
      if_no: "She says no, and there are some songs that she always has to switch off.",
    }
    :refuse => Tale {
      offer: "A rising dentist proposes, and mentions that of course she’ll give up her work.",
      if_yes: "She marries him, and stands a good deal at the window with the tap running.",
      if_no: "She refuses him and keeps her work. There is a small moth named after her.",
    }
    :spend => Tale {
      offer: "A hungry painter downstairs wants a year’s savings for a large blue canvas.",
      if_yes: "She buys it because she likes it. A museum now borrows it, with two guards.",
      if_no: "She keeps her savings, and later queues in the rain to see it.",
    }
    :save => Tale {
      offer: "A salesman explains that there’s a fortune in breeding chinchillas at home.",
      if_yes: "She sinks her savings in a breeding pair. They are brothers.",
      if_no: "She puts the money by, and it lets her retire ten years before her knees do.",
    }
    :leave => Tale {
      offer: "A laboratory in Montréal wants someone who can talk to its new computer.",
      if_yes: "She flies out, and some of what she writes there is still running.",
      if_no: "She stays in HOME, and does the accounts for a man who can’t add.",
      destination: "Montréal",
    }
    :stay => Tale {
      offer: "A man who met her once says that Hollywood is crying out for her profile.",
      if_yes: "She goes. Her elbow can be seen in two pictures.",
      if_no: "She stays in HOME, and saves its old quarter from a ring road, largely by lying down.",
      destination: "Hollywood",
    }
  }
}

fn in_1997(best: Course) -> Tale {
  match best {
    :marry => Tale {
      offer: "His flatmate of nine years points out that they already share a toaster and a dog.",
      if_yes: "He marries, and can’t think what he was waiting for.",
      if_no: "He says that he needs space. He gets a great deal of it, and the toaster.",
    }
    :refuse => Tale {
      offer: "Someone he met in a chat room on Monday has booked a chapel for Saturday.",
      if_yes: "He marries. The divorce takes eleven times as long as the marriage.",
      if_no: "He logs off, goes for a walk, and finds that he is very good company.",
    }
    :spend => Tale {
      offer: "A derelict bakery is for sale, and he can’t stop thinking about its ovens.",
      if_yes: "He spends every penny on it, and smells of warm bread ever after.",
      if_no: "He leaves it all in the company pension, and so does the man who steals it.",
    }
    :save => Tale {
      offer: "A friend is raising money to sell ice cubes over the internet.",
      if_yes: "He invests everything. For one afternoon he is a millionaire.",
      if_no: "He hangs on to his money, and it buys a small house with a large pear tree.",
    }
    :leave => Tale {
      offer: "His job in HOME has become a spreadsheet, and a boatyard in Lisbon needs hands.",
      if_yes: "He goes for one summer, and is there yet, with sawdust in his eyebrows.",
      if_no: "He stays, and is given a clock for twenty-five years of it.",
      destination: "Lisbon",
    }
    :stay => Tale {
      offer: "Head office wants him in Houston, just as his mother begins to forget things.",
      if_yes: "He goes, and is in a meeting when the telephone rings.",
      if_no: "He stays in HOME. On her good days she tells him about the ring, and he writes it all down.",
      destination: "Houston",
    }
  }
}
