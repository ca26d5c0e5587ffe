// Mating faces. A deck names one in a comment, `$FACE top 1 2 10 THRU 20`, which solvers ignore.
import ./cards { BadList }
import ./columns
import ./ids { Id, IdNumber }
import ./reading { Comment, Problem }

pub data Declaration { name: Text, points: List<Id> }

const keyword = "$FACE"

pub fn is_declaration(comment: Comment) -> Bool {
  comment.text.strip_prefix(keyword) is some([] | [' ' | '\t' | ',', ..])
}

// `points` has the numbers of all the deck's points, in order.
pub fn parse(comment: Comment, points: [IdNumber]) -> Declaration {
  require is_declaration(comment)
  claim if succeeds {
    every id in result.points { id.kind is :point }
  }

  (code, _remark) = comment.text[keyword.size..].cut('$')
  text = code.utf8() else fail malformed(comment, "{keyword} has to be in UTF-8")
  words = text.replace(",", " ").words().map(word => copy word)
  if words.is_empty() or words[0].to_int() is not none or words[0].has('=') {
    fail malformed(comment, "{keyword} needs a name, which can't be a number or have an =")
  }

  listed = cards.point_list(words[1..], points) catch BadList(bad) {
    fail malformed(comment, "{keyword} {words[0]}: {bad.message}")
  }

  Declaration { name: words[0], points: listed }
}

// The line may be prose, such as `$FACE SHEET PROPERTIES`, but a mistyped face mustn't pass for it.
fn malformed(comment: Comment, reason: Str) -> Problem {
  Problem { line: comment.line, message: "{reason} ($ FACE, with a space, starts a plain comment)" }
}

// Declares a face, in as many lines as it takes.
pub fn write(name: Str, points: [Id]) -> Text {
  head = "{keyword} {name}"
  var text = "", numbers = ""
  for point in points {
    word = " {point.number}"
    if not numbers.is_empty() and head.size + numbers.size + word.size > columns.line_end {
      text.add("{head}{numbers}\n")
      numbers.clear()
    }

    numbers.add(word)
  }

  "{text}{head}{numbers}\n"
}
