// Reads a formula such as "nitrate / 50 + nitrite / 3".
import scan { Scanner }
import ./amount { Amount }
import ./formula { Formula, Operator }

// This keeps a formula's tree shallow, and the fractions that it makes short.
pub const max_terms = 500

const name_bytes = ascii_set_where(c => c is 'a'..='z' | 'A'..='Z' | '0'..='9' | '_')
const number_bytes = ascii_set("0123456789.")

// The name of a method or a total, in formulas and in paths.
pub type Code = Text
  where is_code(it), "must be a letter and then up to 63 letters, digits or underscores"

fn is_code(text: Str) -> Bool {
  1 <= text.size <= 64 and text[0].is_letter() and text.skip(0, name_bytes) == text.size
}

pub table Expected | words: Literal {
  term             | "a number, a name or a bracket"
  closing_bracket  | "a closing bracket"
  comma            | "a comma"
  operator         | "an operator"
  decimal          | "a decimal of up to 18 digits"
}

// `position` counts bytes from 1.
pub data BadFormula = unexpected(position: Int, wanted: Expected) | too_long | too_deep

type Parser { input: Scanner, terms: Int = 0 }

pub fn parse(text: Str) -> Formula {
  var parser = Parser { input: scan.new(text) }
  parsed = parser.sum() catch TooDeep(_) { fail BadFormula.too_deep }
  if parser.input.skip_to_token() is not none { fail parser.unexpected(:operator) }
  parsed
}

fn Parser.sum(edit self) -> Formula {
  var total = @product()
  while @eat_operator([("+", :plus), ("-", :minus)]) is some(operator) {
    total = :apply(operator, total, @product())
  }

  total
}

fn Parser.product(edit self) -> Formula {
  var total = @factor()
  while @eat_operator([("*", :times), ("/", :divided_by)]) is some(operator) {
    total = :apply(operator, total, @factor())
  }

  total
}

fn Parser.factor(edit self) -> Formula {
  max_depth 32

  if @input.eat_token("-") {
    @count_term()
    return :apply(:minus, :number(Amount { units: 0, places: 0 }), @factor())
  }

  if @input.eat_token("(") {
    inside = @sum()
    if not @input.eat_token(")") { fail @unexpected(:closing_bracket) }
    return inside
  }

  first = @input.skip_to_token() else fail @unexpected(:term)
  if number_bytes.has(first) {
    not_decimal = @unexpected(:decimal)
    @count_term()
    return :number(Amount.read(@input.eat_while(number_bytes)) else fail not_decimal)
  }

  if not first.is_letter() { fail @unexpected(:term) }
  name = @input.eat_while(name_bytes)
  if name == "max" and @input.eat_token("(") { return @arguments(:max) }
  if name == "min" and @input.eat_token("(") { return @arguments(:min) }
  @count_term()
  :name(name)
}

// Reads two or more arguments, and the bracket that closes them.
fn Parser.arguments(edit self, operator: Operator) -> Formula {
  var total = @sum()
  if not @input.eat_token(",") { fail @unexpected(:comma) }
  loop {
    total = :apply(operator, total, @sum())
    if @input.eat_token(")") { return total }
    if not @input.eat_token(",") { fail @unexpected(:closing_bracket) }
  }
}

fn Parser.eat_operator(edit self, choices: [(Str, Operator)]) -> Operator? {
  for (sign, operator) in choices {
    if @input.eat_token(sign) { return operator }
  }

  none
}

fn Parser.count_term(edit self) {
  if @terms >= max_terms { fail BadFormula.too_long }
  @terms += 1
}

fn Parser.unexpected(self, wanted: Expected) -> BadFormula {
  :unexpected(position: @input.offset() + 1, wanted: wanted)
}
