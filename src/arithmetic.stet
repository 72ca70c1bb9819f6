// Works out the expressions of #expr and #ifexpr. It reads them from left to right with two stacks,
// as MediaWiki does, since that decides which error an expression gets.
import ./numbers { Number }

// An empty expression has no text, and is false.
pub type Answer = value(text: Text, is_true: Bool) | error(message: Text)

// Returns none if the expression isn't worked out here.
pub fn evaluate(written: Str) -> Answer? {
  text = written.replace("&lt;", "<").replace("&gt;", ">").replace("&minus;", "-").replace("−", "-")
  var machine = Machine { rest: text }
  machine.run() catch stop {
    return if stop is :error(message) { :error(message) } else { none }
  }

  result = machine.operands.last() else return :value("", false)
  :value(try result.written(), not result.is_zero())
}

type Stop = error(Text) | unworked

fn mistake(what: Str) -> Stop { :error("Expression error: {what}.") }
fn division_by_zero() -> Stop { :error("Division by zero.") }

// Operators of one rank go from left to right, even `^`.
table Operator | sign: Str | rank: Int | is_prefix: Bool {
  negative     | "-"       | 10        | true
  positive     | "+"       | 10        | true
  negation     | "not"     | 9         | true
  abs          | "abs"     | 9         | true
  floor        | "floor"   | 9         | true
  ceil         | "ceil"    | 9         | true
  trunc        | "trunc"   | 9         | true
  power        | "^"       | 8         | false
  times        | "*"       | 7         | false
  divide       | "/"       | 7         | false
  remainder    | "mod"     | 7         | false
  plus         | "+"       | 6         | false
  minus        | "-"       | 6         | false
  round        | "round"   | 5         | false
  equal        | "="       | 4         | false
  unequal      | "<>"      | 4         | false
  less         | "<"       | 4         | false
  greater      | ">"       | 4         | false
  at_most      | "<="      | 4         | false
  at_least     | ">="      | 4         | false
  both         | "and"     | 3         | false
  either       | "or"      | 2         | false
  bracket      | "("       | 0         | true
}

const other_words: Set<Text> =
  Set.of(["e", "pi", "sqrt", "exp", "ln", "sin", "cos", "tan", "asin", "acos", "atan", "fmod"])

const max_stack = 100  // This is MediaWiki's limit.

const spaces = ascii_set(" \t\r\n")
const numerals = ascii_set("0123456789.")
const letters = ascii_set_where(c => c.is_letter())

type Machine {
  rest: Str,
  operands: List<Number> = [],
  operators: List<Operator> = [],
  wants_operand: Bool = true,
}

fn Machine.run(edit self) {
  while not @rest.is_empty() {
    if max(@operands.size, @operators.size) > max_stack { fail mistake("Stack exhausted") }
    token = first_token(@rest)
    @rest = @rest[token.size..]
    match token[0] {
      first if spaces.has(first) => {}
      first if numerals.has(first) => @read_number(token)
      ')' => @close_bracket()
      else => @read_operator(token.lower_ascii())
    }
  }

  @apply_down_to(1)
  if not @operators.is_empty() { fail mistake("Unclosed bracket") }
}

fn first_token(text: Str) -> Str {
  length = max(text.skip(0, spaces), max(text.skip(0, numerals), text.skip(0, letters)))
  if length > 0 { return text[..length] }
  text.first_chars(if text.first_chars(2) is "<=" | ">=" | "<>" | "!=" { 2 } else { 1 })
}

// A second point, and all that follows it, is ignored.
fn Machine.read_number(edit self, token: Str) {
  if not @wants_operand { fail mistake("Unexpected number") }
  (whole, rest) = token.cut('.')
  value = "0{whole}.{(rest else "").cut('.').0}".to_float() else fail Stop.unworked
  @operands.push(:real(value))
  @wants_operand = false
}

fn Machine.read_operator(edit self, token: Str) {
  sign = match token {
    "div" => "/"
    "!=" => "<>"
    else => token
  }

  operator = Operator.all.first_where(
    known => known.sign == sign and known.is_prefix == @wants_operand
  ) else fail refusal(token, is_operator: Operator.all.any(known => known.sign == sign))
  if not operator.is_prefix { @apply_down_to(operator.rank) }
  @operators.push(operator)
  @wants_operand = true
}

fn refusal(token: Str, is_operator: Bool) -> Stop {
  if is_operator { return mistake("Unexpected {token} operator") }
  if other_words.has(token) { return :unworked }
  mistake(
    "Unrecognized {if letters.has(token[0]) { "word" } else { "punctuation character" }} \"{token}\""
  )
}

fn Machine.close_bracket(edit self) {
  @apply_down_to(1)
  if @operators.pop() is none { fail mistake("Unexpected closing bracket") }
  @wants_operand = false
}

// Applies the waiting operators of this rank or above. It never passes an open bracket.
fn Machine.apply_down_to(edit self, rank: Int) {
  while @operators.last() is some(operator) and operator.rank >= rank {
    right = @pop_operand(operator)
    left = if operator.is_prefix { right } else { @pop_operand(operator) }
    result = apply(operator, left, right)
    if not result.float().is_finite() { fail Stop.unworked }
    @operands.push(result)
    _ = @operators.pop()
  }
}

fn Machine.pop_operand(edit self, operator: Operator) -> Number {
  @operands.pop() else fail mistake("Missing operand for {operator.sign}")
}

// A prefix operator has its one operand on both sides.
fn apply(operator: Operator, left: Number, right: Number) -> Number {
  if left is :whole(m) and right is :whole(n) and apply_to_wholes(operator, m, n) is some(exact) {
    return :whole(exact)
  }

  (a, b) = (left.float(), right.float())
  match operator {
    :negative => :real(-b)
    :positive => right
    :negation => :whole(bit(b == 0.0))
    :abs => :real(b.abs())
    :floor => :real(b.floor())
    :ceil => :real(b.ceil())
    :trunc => :whole(whole_part(right))
    :power => :real(a.pow(b))
    :times => :real(a * b)
    :divide => if b == 0.0 { fail division_by_zero() } else { :real(a / b) }
    :remainder => :whole(remainder(whole_part(left), whole_part(right)))
    :plus => :real(a + b)
    :minus => :real(a - b)
    :round => :real(numbers.rounded(a, whole_part(right)) else fail Stop.unworked)
    :equal => :whole(bit(a == b))
    :unequal => :whole(bit(a != b))
    :less => :whole(bit(a < b))
    :greater => :whole(bit(a > b))
    :at_most => :whole(bit(a <= b))
    :at_least => :whole(bit(a >= b))
    :both => :whole(bit(a != 0.0 and b != 0.0))
    :either => :whole(bit(a != 0.0 or b != 0.0))
    :bracket => panic("a bracket ranks below all that's applied")
  }
}

// Returns none where PHP goes over to floats, or where they give the same answer.
fn apply_to_wholes(operator: Operator, a: Int, b: Int) -> Int? {
  match operator {
    :negative => b.checked_mul(-1)
    :abs => b.checked_mul(b.sign())
    :power => a.checked_pow(b)
    :times => a.checked_mul(b)
    :divide => if a.checked_div(b) is some(quotient) and a % b == 0 { quotient } else { none }
    :plus => a.checked_add(b)
    :minus => a.checked_sub(b)
    :equal => bit(a == b)
    :unequal => bit(a != b)
    :less => bit(a < b)
    :greater => bit(a > b)
    :at_most => bit(a <= b)
    :at_least => bit(a >= b)
    else => none
  }
}

fn bit(holds: Bool) -> Int {
  if holds { 1 } else { 0 }
}

fn whole_part(number: Number) -> Int { number.truncated() else fail Stop.unworked }

fn remainder(a: Int, b: Int) -> Int {
  if b == 0 { fail division_by_zero() }
  Int(i128(a) % i128(b))
}
