// Draws the parts of loops for tests. A test takes a seed, so that `stet test --for` tries new
// ones.
import big { Integer }
import random
import ./models { Clause, Formula, Model, Rule, Sign }

// Many of these begin with another, or with a keyword, or are words of a certificate.
const awkward_names: List<Text> = [
  "x", "X", "x1", "x10", "xx", "_", "_1", "e5", "when1", "while_", "android", "order", "truer",
  "skipped", "variables2", "branch", "let", "c1", "c2", "score1", "score2", "drop1", "start",
  "gives",
]

const gaps: List<Text> = [
  " ",
  "  ",
  "\t",
  "\n",
  "\r\n",
  "\r",
  "\u{c}",
  "\n\n",
  "#\n",
  " # + 1\n",
  "# when true: skip\r\n",
  "## é\n # (\n",
]

pub type Sampler { rng: random.Rng, has_huge_numbers: Bool }

pub fn Sampler.new(seed: u64) -> Sampler {
  var rng = random.new(seed)
  has_huge_numbers = rng.below(2) == 0
  Sampler { rng, has_huge_numbers }
}

pub fn Sampler.between(edit self, low: Int, high: Int) -> Int { @rng.between(low, high) }

pub fn Sampler.one_in(edit self, count: Int) -> Bool { @rng.below(count) == 0 }

pub fn Sampler.one_of<T: Copy>(edit self, items: [T]) -> T { items[@rng.below(items.size)] }

pub fn Sampler.shuffled<T: Copy>(edit self, items: [T]) -> List<T> {
  @rng.sample(items, items.size)
}

pub fn Sampler.names(edit self, count: Size) -> List<Text> { @rng.sample(awkward_names, count) }

// A huge number has up to 192 bits, or is next to where a machine's integers or floats give out.
pub fn Sampler.number(edit self) -> Integer {
  if not @has_huge_numbers or @one_in(2) { return Integer.from_int(@between(-4, 4)) }
  size = if @one_in(2) {
    big.Nat.from_bytes(@rng.bytes(@between(1, 24))).to_integer()
  } else {
    Integer.from_int(2).pow(@one_of([31, 32, 53, 63, 64, 127, 128])).add_int(@between(-1, 1))
  }

  if @one_in(2) { size } else { size.neg() }
}

// A linear formula in the first `width` variables. One side of each product has none.
pub fn Sampler.formula(edit self, width: Size, depth: Int) -> Formula {
  if depth == 0 or @one_in(5) {
    return if width == 0 or @one_in(3) {
      :number(@number())
    } else {
      :variable(@between(0, width - 1))
    }
  }

  inner = @formula(width, depth - 1)
  match @between(1, 8) {
    1 => :negated(inner)
    2 => :parenthesized(inner)
    3 => :product(inner, @formula(0, depth - 1))
    4 => :product(@formula(0, depth - 1), inner)
    5 | 6 => :sum(inner, @formula(width, depth - 1))
    else => :difference(inner, @formula(width, depth - 1))
  }
}

// A loop that may use every part of the format.
pub fn Sampler.model(edit self, width: Size, rule_count: Size) -> Model {
  var model = Model { names: @names(width), rules: [] }
  if @one_in(2) { model.shared = @guard(width) }
  for _ in 0..rule_count {
    var rule = Rule { guard: @guard(width), changes: [] }
    for at in @shuffled(List.filled_by(width, at => at)) {
      if not @one_in(3) { rule.changes.push((at, @formula(width, 3))) }
    }

    model.rules.push(rule)
  }

  model
}

fn Sampler.guard(edit self, width: Size) -> List<Clause> {
  count = @between(1, 3)
  List.filled_by(count, _ => @clause(width))
}

fn Sampler.clause(edit self, width: Size) -> Clause {
  count = @one_of([0, 1, 1, 1, 2, 2, 4])
  if count == 0 { return Clause { sides: [], signs: [] } }
  signs = Sign.all.filter(sign => count == 1 or sign != :doubled_equal)
  Clause {
    sides: List.filled_by(count + 1, _ => @formula(width, 2)),
    signs: List.filled_by(count, _ => @one_of(signs)),
  }
}

// Replaces each space with blanks, line ends or comments, or with nothing unless it parts two
// words. Only in a certificate may two minus signs touch.
pub fn Sampler.layout(edit self, source: Str, is_certificate: Bool = false) -> Text {
  var text = "", follows_word = false
  for token in source.words() {
    is_word = token[0].is_letter() or token[0].is_digit() or token[0] == '_'
    is_second_minus = token == "-" and text.ends_with("-") and not is_certificate
    if (follows_word and is_word) or is_second_minus or @one_in(2) { text.add(@one_of(gaps)) }
    text.add(token)
    follows_word = is_word
  }

  text + @one_of(["", "\n", "\r\n", "# - 1"])
}
