// Arithmetic modulo a prime, where no number ever grows.
import big { Integer }

// A product of two numbers below this is still exact in a JavaScript number, which keeps it fast.
pub const largest_prime = 67_108_859

// Gives out each prime once, from the largest down.
pub type Primes { last: Int = largest_prime + 2 }

pub fn Primes.new() -> Primes { Primes {} }

pub fn Primes.next(edit self) -> Int {
  loop {
    @last -= 2
    if @last < 3 { panic("no search takes millions of primes") }
    var divisor = 3
    while divisor * divisor <= @last and @last % divisor != 0 { divisor += 2 }
    if divisor * divisor > @last { return @last }
  }
}

pub fn of_integer(value: Integer, prime: Int) -> Int {
  if value.to_int() is some(small) { return small.floor_mod(prime) }
  division = value.div_rem_floor(Integer.from_int(prime)) else panic("the prime isn't zero")
  division.remainder.to_int() else panic("a remainder is less than the prime")
}

// This is none if the prime divides `bottom`.
pub fn quotient(top: Integer, bottom: Integer, prime: Int) -> Int? {
  of_integer(top, prime) * (try inverse(of_integer(bottom, prime), prime)) % prime
}

// By Euclid's algorithm. Only 0 has none.
pub fn inverse(value: Int, prime: Int) -> Int? {
  var rest = prime, next = value, times = 0, next_times = 1
  while next != 0 {
    (times, next_times) = (next_times, times - rest / next * next_times)
    (rest, next) = (next, rest % next)
  }

  if rest == 1 { times.floor_mod(prime) } else { none }
}

// Takes a multiple of one row from another, from position `from` on.
pub fn subtract(edit row: List<Int>, times: Int, other: [Int], prime: Int, from: Size = 0) {
  for at in from..row.size {
    if other[at] != 0 { row[at] = (row[at] + (prime - times) * other[at]) % prime }
  }
}
