import ./dealer { deal }
import ./names { Names }
import ./plain_game { rules_broken }
import ./samples { charter_for, jones_names, random_motto }
import ./wedding { Wedding }

// If this fails, think of the links that people have already sent before you change it.
const sent = "family=gUpSgmhONFZmwmr5A2LAxuzACJDCldsGA8Jq-QViwLeywGs1wmr5AWHAmJDCldsCAsKV2wMBh0YQaBYCKLM4blPJcS6ARVRlbmJ5RE1haXJnwPZHwAiQwEcMwPSQwEYQwHvHwPU7pgU2BDgU3zDJcWbwAWPAFf7AxuzAG9hFRWxpemEYM8AmewJjwKI1wMbswBvYRkhvcmFjZRgmwJpjA2PAFf7At7LAG9hETWF1ZBguwAosBGPAFf7AxuzAG9hHV2lsZnJlZBg1wCAOBWPAFf7At7LAG9hGRG9yZWVuGC7A18sGY8AV_sC3ssCzlEZEYW1pYW4YJsAmXURPd2VuGCdFSm9uZXM"

test "a link that's already been sent has the same family" {
  family = charter_in(sent)?.founding.family else panic("it can't be read")
  expect "{family.groom} {family.surname}, {family.bride}, {family.town}"
    == "Owen Jones, Mair, Tenby"
  expect family.motto.map(word => word.text).join(" ") == "love never fades seek home before gold"
  expect family.heirs.map(it => {
    "{it.name} {it.temperament.name} {it.girth} {it.best.map(course => course.name).join(" ")}"
  })
    == [
      "Eliza restless 51 marry spend stay", "Horace thrifty 38 refuse spend stay",
      "Maud aloof 46 marry save stay", "Wilfred timid 53 marry spend stay",
      "Doreen romantic 46 marry save stay", "Damian lavish 38 marry save leave",
    ]
}

// A friend may open it in a tab of an earlier release.
test "a family's link is written as it always was" {
  expect charter_in(sent).map(charter => fragment_for(charter.founding)) == sent
}

test "any family comes through its link whole, and not at all if the link has lost its end" (
  seed: u64,
  name: Text,
) {
  wedding = Wedding { names: Names { ..jones_names, bride: name }, motto: random_motto(seed) }
  if not wedding.is_in_order() { return }
  charter = deal(wedding, seed)
  fragment = fragment_for(charter.founding)
  expect charter_in(fragment) == charter
  for size in 1..fragment.size {
    expect is_meant_as_link(fragment[..size]) and charter_in(fragment[..size]) is none
  }
}

// Every value of every byte reaches every size, generation and place in the solution.
test "whatever byte of a link is altered, a family that's let in keeps every rule" {
  set_time_limit(120s)
  whole = codec.from_base64(sent[lead.size..]) else panic("it isn't base64")
  var let_in = 0
  for at in 0..whole.size {
    for value in 0..256 {
      var altered = copy whole
      altered[at] = u8(value)
      founding = charter_in(lead + codec.base64_url(altered))?.founding else continue
      expect rules_broken(founding.family, founding.solution) == []
      let_in += 1
    }
  }

  expect let_in > whole.size
}

test "a link is refused if its family can't all turn out well" {
  var founding = charter_for("go").founding
  founding.family.heirs[5].best[0] = founding.family.heirs[5].best[0].opposite()
  expect charter_in(fragment_for(founding)) is none
}

expect not is_meant_as_link(each("", "top", "scene"))
