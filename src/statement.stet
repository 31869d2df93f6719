// Reads one instruction of assembly, a token at a time.
import ./instruction { Fields, Form, Op }
import ./operand
import ./tokens { Token }

// In a pattern, x, y and z are registers, n is a number and t is a target. Any other character is
// punctuation.
table pattern_of(form: Form) -> Str {
  :bare           => ""
  :registers      => "x,y,z"
  :immediate      => "x,y,n"
  :load or :store => "x,n(y)"
  :branch         => "x,y,t"
  :link           => "x,t"
  :indirect       => "x"
}

// A field that a short form leaves out is zero.
table ShortForm | op: Op      | pattern: Str | swaps_registers: Bool {
  li            | :add_number | "x,n"        | false
  mv            | :add_number | "x,y"        | false
  j             | :jump_link  | "t"          | false
  bgt           | :if_less    | "x,y,t"      | true
}

type Mnemonic = full(Op) | short(ShortForm)

fn Mnemonic.named(name: Str) -> Mnemonic? {
  if ShortForm.from_name(name) is some(short) { return :short(short) }
  :full(try Op.all.first_where(op => op.mnemonic == name))
}

fn Mnemonic.name(self) -> Str {
  match self {
    :full(op) => op.mnemonic
    :short(short) => short.name
  }
}

fn Mnemonic.op(self) -> Op {
  match self {
    :full(op) => op
    :short(short) => short.op
  }
}

fn Mnemonic.pattern(self) -> Str {
  match self {
    :full(op) => pattern_of(op.form)
    :short(short) => short.pattern
  }
}

pub type Malformed = unknown(word: Text) | expected(Mnemonic)

Malformed is Shown {
  fn text(self) -> Text {
    match self {
      :unknown(word) => "unknown instruction {word}"
      :expected(mnemonic) => {
        "expected {mnemonic.name()} {mnemonic.pattern().replace(",", ", ")}".trim_end()
      }
    }
  }
}

// If it has a label, that stands for the number in its fields, which is zero until then.
pub data Statement { fields: Fields, label: Text? = none }

// `at` is how much of the pattern has been read.
pub type Parser { mnemonic: Mnemonic, at: Size = 0, statement: Statement }

pub fn Parser.new(word: Str) -> Parser {
  mnemonic = Mnemonic.named(word.lower_ascii()) else fail Malformed.unknown(word)
  Parser { mnemonic, statement: Statement { fields: Fields { op: mnemonic.op() } } }
}

// Returns the statement at its end.
pub fn Parser.add(edit self, token: Token) -> Statement? {
  match (@mnemonic.pattern().get(@at), token) {
    (none, :end) => return @finished()
    (some(part), :punctuation(char)) if part == char => {}
    (some('n'), :punctuation('(')) if @has_offset() => @at += 1  // (r1) means 0(r1).
    (some('x'), :word(word)) => @statement.fields.x = @register(word)
    (some('y'), :word(word)) => @statement.fields.y = @register(word)
    (some('z'), :word(word)) => @statement.fields.z = @register(word)
    (some('n' | 't'), :word(word)) => @add_number(word)
    else => fail Malformed.expected(@mnemonic)
  }

  @at += 1
  none
}

fn Parser.has_offset(self) -> Bool { @mnemonic.op().form is :load | :store }

fn Parser.register(self, word: Str) -> instruction.Register {
  operand.register_in(word) else fail Malformed.expected(@mnemonic)
}

fn Parser.add_number(edit self, word: Str) {
  if operand.number_in(word, instruction.limits_of(@statement.fields.op.form)) is some(number) {
    @statement.fields.number = number
  } else if operand.is_label(word) and not @has_offset() {
    @statement.label = word
  } else {
    fail Malformed.expected(@mnemonic)
  }
}

fn Parser.finished(self) -> Statement {
  if @mnemonic is :short(short) and short.swaps_registers {
    fields = @statement.fields
    return Statement { ..@statement, fields: Fields { ..fields, x: fields.y, y: fields.x } }
  }

  @statement
}
