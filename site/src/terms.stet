// The terms that writers use in a script's direction, and the answers that they give.
import unicode
import ./evidence { Answer }
import ./facts { Fact }

table facts_of(term: Str) -> List<Fact> {
  "off" or "op" or "off-panel" or "off panel" => [:off_panel]
  "faint"                                     => [:faint]
  "whisper" or "whispering"                   => [:spoken, :faint]
  "shout" or "shouting" or "yelling"          => [:spoken, :shouted]
  "singing"                                   => [:spoken, :sung]
  "through wall" or "through door"            => [:spoken, :wall]
  "radio" or "phone"                          => [:spoken, :radio]
  "thought" or "thinking"                     => [:thought]
  "telepathic"                                => [:thought, :sent]
  else                                        => []
}

// She may have typed it with its parentheses.
fn facts_in(direction: Str) -> List<Fact> {
  whole = unicode.trim(direction)
  inside = whole.strip_prefix("(")?.strip_suffix(")") else whole
  inside.split_text(",").flat_map(part => facts_of(unicode.trim(part).lower_ascii()))
}

pub fn answers_in(direction: Str) -> List<Answer> {
  // It gives all that its parts say, except where they disagree, and nothing else.
  claim if facts_in(direction) returns said {
    every answer: Answer {
      result.has(answer)
        == (answer is :known(fact) and said.has(fact) and every rival: Fact {
          if rival != fact and rival.question == fact.question { not said.has(rival) }
        })
    }
  }

  // So no question gets two answers.
  claim every one in result {
    every other in result { one == other or one.question() != other.question() }
  }

  facts = facts_in(direction)
  Fact.all
    .filter(fact => facts.has(fact) and facts.all(it => it == fact or it.question != fact.question))
    .map(fact => Answer.known(fact))
}
