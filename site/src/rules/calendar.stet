// What the wind has made of the night: each morning's order of the places, and its weather.
import ./desert { Verb }

pub const mornings = 330

pub type Morning = Int where 1 <= it <= mornings

pub fn after(morning: Morning) -> Morning {
  claim result == if morning == 330 { 1 } else { morning + 1 }

  morning % mornings + 1
}

// The morning whose number has been typed.
pub fn typed(text: Str) -> Morning? { Morning.of(try text.trim().parse_digits(10)) }

pub table Weather | label: Str     | forbids: Verb? | effect: Str {
  fair            | "Fair"         | none           | "every deed is offered"
  baked_ground    | "Baked ground" | :topple        | "nothing topples"
  drought         | "Drought"      | :borrow        | "nothing can be borrowed"
  ill_will        | "Ill will"     | :promise       | "nobody takes a promise"
  crows           | "Crows"        | :leave         | "nothing can be left for later"
}

pub fn weather(morning: Morning) -> Weather { Weather.all[(morning - 1) % Weather.all.size] }

// The places from the nest outward. Each is known by the stop that it has on morning 1.
pub fn order(morning: Morning) -> List<Int> { orders[(morning - 1) * stride % mornings] }

// Neighbors in `orders` begin with the same places, so each morning's is this far on from the last.
// It shares no factor with 330, so every order comes up just once. Links and saves depend on it.
const stride = 127

const dune = 3
const skull = 4
const cairn = 5

// In the orders that are left out, a shortcut would run past the nest or the locust.
const orders: List<List<Int>> = orders_of([1, 2, 3, 4, 5, 6])
  .filter(order => order[0] != dune and not order[..2].has(cairn) and order[5] != skull)

// These come out sorted, if the places are.
fn orders_of(places: [Int]) -> List<List<Int>> {
  if places.is_empty() { return [[]] }
  places.flat_map(
    first => orders_of(places.filter(place => place != first)).map(rest => [first] + rest)
  )
}
