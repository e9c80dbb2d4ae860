// Reads one word of a request as a value, or says what the word should have been.
import ./calendar { Week }
import ./ribbons { Colors }
import ./units { Boxes, BoxYield, Name }

pub data SyntaxError { expected: Text }

pub fn name(word: Str) -> Name {
  Name.of(word) else fail SyntaxError { expected: "a name of 1 to 32 of a-z, 0-9, - and _" }
}

pub fn box_yield(word: Str) -> BoxYield {
  if Boxes.read(word) is some(boxes) and BoxYield.of(boxes) is some(valid) { return valid }
  fail SyntaxError { expected: "boxes per bunch, from 0.01 to 100" }
}

pub fn week(word: Str) -> Week {
  Week.parse(word) else fail SyntaxError { expected: "a week, such as 2027-W01" }
}

pub fn colors(words: [Str]) -> Colors {
  Colors.of(words.map(word => name(word)))
    else fail SyntaxError { expected: "1 to 53 different colors" }
}
