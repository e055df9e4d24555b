// Conway's notation, in which a recipe is read from right to left: "tkC" starts from a cube, raises
// pyramids on it and then cuts its corners.

import ./recipes { Recipe, Seed, Step }
import ./seeds { Sides }
import ./subdivide { Frequency }

// `at` counts bytes from the start of the text, and is where the faulty term begins.
pub data BadNotation { at: Size, problem: NotationProblem }

pub table NotationProblem | advice: Str {
  unknown_letter          | "this isn't the letter of a step or a seed"
  no_seed                 | "a recipe has to end with a seed, such as C or P5"
  after_seed              | "nothing can come after the seed"
  too_few_sides           | "this seed needs a number of sides, which is at least 3"
  zero_frequency          | "a frequency is at least 1"
  number_too_large        | "this number is too large"
  unexpected_number       | "only u, P, A and Y take a number"
}

BadNotation is Shown {
  fn text(self) -> Text { "at position {@at + 1} of the recipe: {@problem.advice}" }
}

const digits = ascii_set("0123456789")
const blanks = ascii_set(" \t\r\n")

// A letter, and the number after it if there is one.
data Term { at: Size, letter: u8, number: Int? }

// Blanks may come between terms.
pub fn parse(text: Str) -> Recipe fails BadNotation {
  var steps = List<Step>(), at = text.bytes.skip(0, blanks)
  while at < text.size {
    decreases text.size - at

    end = text.bytes.skip(at + 1, digits)
    term = read_term(text.bytes, at, end)
    at = text.bytes.skip(end, blanks)
    if term.letter is 'A'..='Z' {
      seed = term.seed()
      if at < text.size { fail BadNotation { at, problem: :after_seed } }
      return Recipe { seed, steps: steps.reversed() }
    }

    steps.push(term.step())
  }

  fail BadNotation { at, problem: :no_seed }
}

fn read_term(text: [u8], at: Size, end: Size) -> Term {
  term = Term { at, letter: text[at], number: none }
  if end == at + 1 { return term }
  Term { ..term, number: text[at + 1..end].to_int() else fail term.fault(:number_too_large) }
}

fn Term.fault(self, problem: NotationProblem) -> BadNotation { BadNotation { at: @at, problem } }

fn Term.seed(self) -> Seed {
  seed: Seed = match @letter {
    'P' => return :prism(@sides())
    'A' => return :antiprism(@sides())
    'Y' => return :pyramid(@sides())
    'T' => :tetrahedron
    'C' => :cube
    'O' => :octahedron
    'D' => :dodecahedron
    'I' => :icosahedron
    else => fail @fault(:unknown_letter)
  }

  if @number is not none { fail @fault(:unexpected_number) }
  seed
}

fn Term.sides(self) -> Sides {
  number = @number else fail @fault(:too_few_sides)
  Sides.of(number) else fail @fault(:too_few_sides)
}

fn Term.step(self) -> Step {
  step: Step = match @letter {
    'u' => return :subdivide(Frequency.of(@number else 2) else fail @fault(:zero_frequency))
    'd' => :dual
    'r' => :reflect
    'k' => :kis
    't' => :truncate
    'a' => :ambo
    'c' => :chamfer
    'g' => :gyro
    'p' => :propeller
    'w' => :whirl
    'j' => :join
    'n' => :needle
    'z' => :zip
    'e' => :expand
    'o' => :ortho
    'b' => :bevel
    'm' => :meta
    's' => :snub
    else => fail @fault(:unknown_letter)
  }

  // In other programs, k5 raises only the pentagons. Ignoring the 5 would build the wrong solid.
  if @number is not none { fail @fault(:unexpected_number) }
  step
}
