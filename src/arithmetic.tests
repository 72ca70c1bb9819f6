import random
import ./choices { one_of }

fn answer(expression: Str) -> Text {
  match evaluate(expression) else return "unworked" {
    :value(text, _) => text
    :error(message) => message.trim_prefix("Expression error: ")
  }
}

test answer {
  ""                                      => ""
  "()"                                    => ""
  "007.50 + .5 + 1. + ."                  => "9"
  "1.2.3"                                 => "1.2"
  "7 DIV 2"                               => "3.5"
  "2^-1"                                  => "0.5"
  "3 − 1 &minus; 1"                       => "1"
  "(1 &lt; 2) + (2 &gt;= 2) + (1 != 2)"   => "3"
  "floor -1.5 + ceil -1.5 * trunc -1.5"   => "-1"
  "0.1 + 0.2 = 0.3"                       => "0"
  "7 mod -3"                              => "1"
  "1.25 round 1.9"                        => "1.3"
  "0 * -1"                                => "-0"
  "-(1 = 2)"                              => "0"
  "10^20 / 10^19"                         => "10"
  "trunc (2^53) + trunc 1"                => "9007199254740993"
  "trunc (2^53) + trunc 1 > trunc (2^53)" => "1"
  "trunc (-2^63) mod -1"                  => "0"
  "1/0"                                   => "Division by zero."
  "1 mod 0.5"                             => "Division by zero."
  "0 and 1/0"                             => "Division by zero."
  "1/0 + x"                               => "Division by zero."
  "1/0 x"                                 => `Unrecognized word "x".`
  "12 Km"                                 => `Unrecognized word "km".`
  "1,200"                                 => `Unrecognized punctuation character ",".`
  "1–2"                                   => `Unrecognized punctuation character "–".`
  "1 2"                                   => "Unexpected number."
  "/2"                                    => "Unexpected / operator."
  "div 2"                                 => "Unexpected div operator."
  "1 == 1"                                => "Unexpected = operator."
  "2 (3)"                                 => "Unexpected ( operator."
  "1 not 2"                               => "Unexpected not operator."
  "1 div"                                 => "Missing operand for /."
  "1 + 2 *"                               => "Missing operand for +."
  "-"                                     => "Missing operand for -."
  "(1"                                    => "Unclosed bracket."
  "1)"                                    => "Unexpected closing bracket."
  "sqrt 4"                                => "unworked"
  "1E3"                                   => "unworked"
  "10^14"                                 => "unworked"
  "1/100000"                              => "unworked"
  "10^400 > 1"                            => "unworked"
  "-1^0.5"                                => "unworked"
  "10^19 mod 7"                           => "unworked"
  "2.8 - 1.75 round 1"                    => "unworked"
  "0.285 * 100 round 0"                   => "unworked"
}

test "an expression may nest as deeply as MediaWiki's may" {
  expect answer("(".repeat(100) + "1" + ")".repeat(100)) == "1"
  expect answer("(".repeat(101) + "1" + ")".repeat(101)) == "Stack exhausted."
  expect answer("1+".repeat(1000) + "1") == "1001"
}

// A plain model. It draws a tree, works that out, and writes it with only the brackets it needs.
// `value` is none after a division by zero. The first level binds most tightly.
type Term { text: Text, level: Int, value: F64? }

const prefixes: List<Text> = ["-", "+", "not", "abs", "floor", "ceil", "trunc"]

const levels: List<List<Text>> = [
  ["^"],
  ["*", "/", "div", "mod"],
  ["+", "-"],
  ["round"],
  ["=", "<>", "!=", "<", ">", "<=", ">="],
  ["and"],
  ["or"],
]

fn Term.within(self, level: Int) -> Text {
  if @level > level { "({@text})" } else { @text }
}

fn draw(edit rng: random.Rng, depth: Int) -> Term {
  if depth == 0 or rng.chance(0.2) {
    number = F64(rng.below(13)) / 4.0
    return Term { text: "{number}", level: -1, value: number }
  }

  left = draw(edit rng, depth - 1)
  if rng.chance(0.25) {
    prefix = one_of(edit rng, prefixes)
    return Term {
      text: "{prefix} {left.within(-1)}",
      level: -1,
      value: left.value.map(x => prefixed(prefix, x)),
    }
  }

  // Powers and places are small whole numbers, so that the model's sums stay exact enough.
  level = rng.below(levels.size)
  sign = one_of(edit rng, levels[level])
  small = rng.below(3)
  right = if sign is "^" | "round" {
    Term { text: "{small}", level: -1, value: F64(small) }
  } else {
    draw(edit rng, depth - 1)
  }

  value = if left.value is some(a) and right.value is some(b) { combined(a, sign, b) } else { none }
  Term { text: "{left.within(level)} {sign} {right.within(level - 1)}", level, value }
}

fn one_if(holds: Bool) -> F64 {
  if holds { 1.0 } else { 0.0 }
}

fn prefixed(prefix: Str, x: F64) -> F64 {
  match prefix {
    "-" => -x
    "+" => x
    "not" => one_if(x == 0.0)
    "abs" => x.abs()
    "floor" => x.floor()
    "ceil" => x.ceil()
    else => x.trunc()
  }
}

fn combined(a: F64, sign: Str, b: F64) -> F64? {
  match sign {
    "^" => a.pow(b)
    "*" => a * b
    "/" | "div" => if b == 0.0 { none } else { a / b }
    "mod" => if b.abs() < 1.0 { none } else { a.trunc() - (a / b.trunc()).trunc() * b.trunc() }
    "+" => a + b
    "-" => a - b
    "round" => rounded(a, 10.0.pow(b))
    "=" => one_if(a == b)
    "<>" | "!=" => one_if(a != b)
    "<" => one_if(a < b)
    ">" => one_if(a > b)
    "<=" => one_if(a <= b)
    ">=" => one_if(a >= b)
    "and" => one_if(a != 0.0 and b != 0.0)
    else => one_if(a != 0.0 or b != 0.0)
  }
}

// A number that falls short of a half by a hair, where versions of PHP disagree.
type NearHalf {}

fn rounded(x: F64, scale: F64) -> F64 {
  below = (x.abs() * scale).floor()
  half = (below + 0.5) / scale
  if half * (1.0 - 1e-14) < x.abs() < half { fail NearHalf {} }
  ((below + one_if(x.abs() >= half)) / scale).copysign(x)
}

test "a drawn expression has the value of its tree" (seed: u64) {
  var rng = random.new(i128(seed) * 16 + each(0..16))
  term = draw(edit rng, depth: 3) catch NearHalf(_) { return }
  Log.line("the expression is {term.text}")
  wanted = term.value else {
    expect evaluate(term.text) == :error("Division by zero.")
    return
  }

  found = evaluate(term.text)
  if found is none and 0.0 < wanted.abs() < 1e-4 { return }  // It needs an exponent.
  some(:value(text, is_true)) = found else panic("{term.text} has a value")
  expect text.to_float() is some(number) and (number - wanted).abs() <= wanted.abs() * 5.1e-14
  expect is_true == (wanted != 0.0)
}

const scraps: List<Text> = [
  "0", "1", "9", ".", " ", "(", ")", "é", "x", "trunc(2^62)", "trunc(-2^63)", "trunc 2",
]

test "any run of signs gets an answer, or is left, and brackets around it change no value" (
  seed: u64,
) {
  var rng = random.new(i128(seed) * 16 + each(0..16)), text = ""
  signs = prefixes + levels.flat_map(level => level)
  for _ in 0..rng.below(8) {
    text.add(if rng.chance(0.6) { one_of(edit rng, scraps) } else { " {one_of(edit rng, signs)} " })
  }

  found = evaluate(text)
  expect found is not some(:value(_, _)) or evaluate("({text})") == found
}
