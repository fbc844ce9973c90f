// Chooses between the two kinds of random program.

import random { Rng }
import recalc { Program, compile }
import ./generated
import ./varied

pub fn generated_program(edit rng: Rng) -> Program { compiled(generated.program_text(edit rng)) }

pub fn varied_program(edit rng: Rng) -> Program { compiled(varied.program_text(edit rng)) }

// Varied programs take much longer to check, so each test says how often it can afford one.
pub fn any_program(edit rng: Rng, chance_of_varied: F64) -> Program {
  if rng.chance(chance_of_varied) { varied_program(edit rng) } else { generated_program(edit rng) }
}

// Returns how many arguments each of a random program's formulas takes, from f0 on.
pub fn arity_in(program: Program) -> Size { program.formulas[0].arity }

fn compiled(source: Str) -> Program {
  compile(source) catch error { panic("{error}") }
}
