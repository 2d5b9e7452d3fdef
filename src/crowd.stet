// Makes up a night's crowd.
import random
import ./appeal { Tastes }
import ./dancer { Dancer, Habits, Heading }
import ./records { Riddim, Style }
import ./sound { last_door }

const names = """
  Alton Alvita Barrington Beres Beverley Blossom Byron Carlene Cedric Claudette Clive Cynthia
  Delroy Desmond Dorrett Dudley Eartha Egbert Errol Everton Fay Fitzroy Gladstone Gloria Hopeton
  Hortense Hyacinth Icilda Inez Ivan Joyce Junior Keisha Kenrick Lascelles Leroy Lorna Marcia Mavis
  Merlene Neville Norma Novelette Opal Orville Owen Patsy Pearl Percival Rupert Ruby Sonia Tamika
  Trevor Una Velma Vincent Winsome Winston Yvonne
  """

// The same seed always gives the same crowd. Some styles are loved more than others on any night,
// so that it pays to look at the crowd before choosing a crate.
pub fn gather(seed: Int) -> List<Dancer> {
  var rng = random.new(seed), favourites = copy Style.all[..]
  favourites.extend(rng.sample(Style.all, 3))
  var dancers = List<Dancer>()
  for name in names.words() {
    loves = pick(edit rng, favourites)
    dislikes = pick(edit rng, Style.all.filter(style => style != loves))
    tastes = Tastes { loves, dislikes, riddim: pick(edit rng, Riddim.all) }
    habits = Habits { pace: rng.between(3, 5), spot: rng.between(-2, 2) }
    door = rng.between(1, last_door)
    dancers.push(Dancer.new(name, tastes, habits, door, pick(edit rng, Heading.all)))
  }

  dancers
}

fn pick<T: Copy>(edit rng: random.Rng, choices: [T]) -> T { choices[rng.below(choices.size)] }
