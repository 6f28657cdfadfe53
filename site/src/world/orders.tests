// Random rounds and orders, for the tests of what holds whatever the player does.
import random { Rng }
import ../rules/models { Model }
import ../rules/ports { Port }
import ../rules/rounds { Round }
import ./fleet { Fleet }

// Which ports a random round may call at, and how many. A size that's listed twice is likelier.
pub data RoundStyle { ports: List<Port> = Port.all, sizes: List<Size> = [2, 2, 3, 3, 4, 5] }

pub fn random_round(edit rng: Rng, style: RoundStyle = RoundStyle {}) -> Round {
  Round(rng.sample(style.ports, one_of(edit rng, style.sizes)))
}

pub fn random_model(edit rng: Rng) -> Model { one_of(edit rng, Model.all) }

// How likely each kind of order is, and the numbers of the rounds and boats that it may name. Those
// needn't exist.
pub data Habits {
  starts: F64 = 1,
  adds: F64 = 1,
  redraws: F64 = 1,
  sales: F64 = 1,
  rounds: List<Int>,
  boats: List<Int>,
  style: RoundStyle = RoundStyle {},
}

pub fn give_some_order(edit company: Fleet, edit rng: Rng, habits: Habits) {
  (round, model) = (random_round(edit rng, habits.style), random_model(edit rng))
  match rng.weighted([habits.starts, habits.adds, habits.redraws, habits.sales]) {
    some(0) => company.start_round(round, model)
    some(1) => company.add_boat(one_of(edit rng, habits.rounds), model)
    some(2) => company.redraw(one_of(edit rng, habits.rounds), round)
    else => company.retire(one_of(edit rng, habits.boats))
  }
}

fn one_of<T: Copy>(edit rng: Rng, choices: [T]) -> T {
  rng.choice(choices) else panic("there's nothing to choose from")
}
