// Reads a program from assembly, so that nobody has to encode instructions or count addresses.
import ./data_lines { Expected, Given }
import ./instruction { Fields, Limits }
import ./machine
import ./mark
import ./operand
import ./program { Address, Invalid, max_instructions }
import ./source { Label, Source }
import ./statement { Parser, Statement }
import ./tokens { Splitter, Token }

const max_labels = 100_000

pub type Mistake { line: Int, message: Text }

Mistake is Shown {
  fn text(self) -> Text { "line {@line}: {@message}" }
}

type Problem =
  | stray_punctuation
  | not_a_label(word: Text)
  | defined_twice(name: Text, first_line: Int)
  | too_many_labels
  | label_on_data
  | label_above_data(name: Text, line: Int)
  | undefined(name: Text)
  | too_far(name: Text, address: Address, limits: Limits)

Problem is Shown {
  fn text(self) -> Text {
    match self {
      :stray_punctuation => "expected a label or an instruction"
      :not_a_label(word) => "{word} can't be a label"
      :defined_twice(name, first_line) => "{name} is already defined on line {first_line}"
      :too_many_labels => "a program can have at most {max_labels.with_commas()} labels"
      :label_on_data => "a .data line can't have a label"
      :label_above_data(name, line) => "a .data line can't follow a label ({name} on line {line})"
      :undefined(name) => "{name} isn't defined"
      :too_far(name, address, limits) => {
        "{operand.Misfit.number(name, limits)}, since it stands for {address}"
      }
    }
  }
}

data Definition { address: Address, line: Int }

// A word that comes first may be a label or an instruction's name, and the next token says which.
type Phase = before_word | after_word(Text) | in_statement(Parser) | in_data(Expected)

// The program so far, in which the uses of labels are still names.
type Draft {
  statements: List<(Statement, Int)> = [],  // Each has its line.
  labels: Map<Text, Definition> = Map(),
  waiting_label: (Text, Int)? = none,  // The last label and its line, until an instruction comes.
  given: Given = Given(),
  phase: Phase = :before_word,
}
  // However long the text goes on, it holds no more than the longest program and its labels.
  claim @statements.size <= max_instructions and @labels.size <= max_labels

  // Data is only read once every label so far has its instruction, so none can seem to name data.
  claim if @phase is :in_data(_) { @no_label_waits() }
  claim if @waiting_label is none { @no_label_waits() }
  claim every _, label in @labels { label.address <= @statements.size }

spec fn Draft.no_label_waits(self) -> Bool {
  every _, label in @labels { label.address < @statements.size }
}

fn Draft.add(edit self, token: Token, line: Int) {
  match (replace(edit @phase, :before_word), token) {
    (:before_word, :end) => {}
    (:before_word, :word(word)) if word.equals_no_case_ascii(".data") => @begin_data(line)
    (:before_word, :word(word)) => @phase = :after_word(word)
    (:before_word, :punctuation(_)) => fail Problem.stray_punctuation
    (:after_word(word), :punctuation(':')) => @define(word, line)
    (:after_word(word), _) => @add_to_statement(Parser(word), token, line)
    (:in_statement(parser), _) => @add_to_statement(parser, token, line)
    (:in_data(expected), _) => @add_to_data(expected, token, line)
  }
}

fn Draft.add_to_statement(edit self, take parser: Parser, token: Token, line: Int) {
  if parser.add(token) is some(statement) {
    if @statements.size == max_instructions { fail Invalid.too_long }
    @statements.push((statement, line))
    @waiting_label = none
  } else {
    @phase = :in_statement(parser)
  }
}

fn Draft.begin_data(edit self, line: Int) fails Problem {
  match @waiting_label {
    none => @phase = :in_data(:address)
    some((_, label_line)) if label_line == line => fail :label_on_data
    some((name, label_line)) => fail :label_above_data(name, label_line)
  }
}

fn Draft.add_to_data(edit self, expected: Expected, token: Token, line: Int) {
  proved require @no_label_waits()

  // Data takes no address, so it adds no instruction and moves no label.
  claim @statements == old @statements and @labels == old @labels

  if @given.add(expected, token, line) is some(next) { @phase = :in_data(next) }
}

fn Draft.define(edit self, name: Str, line: Int) {
  proved require @phase is :before_word

  // A label stands for the next instruction's address, and never comes to mean another.
  claim if succeeds {
    @labels.get(name) is some(label) and label.address == @statements.size
  }

  claim every other, label in old @labels { @labels.get(other) == label }

  if not operand.is_label(name) { fail Problem.not_a_label(name) }
  if @labels.get(name) is some(first) { fail Problem.defined_twice(name, first.line) }
  if @labels.size == max_labels { fail Problem.too_many_labels }
  @labels[name] = Definition { address: @statements.size, line }
  @waiting_label = (name, line)
}

fn Draft.resolve(self, statement: Statement) -> Fields fails Problem {
  // A label's address goes in whole, and nothing else changes.
  claim if succeeds {
    if statement.label is some(name) {
      @labels.get(name) is some(label)
        and result == Fields { ..statement.fields, number: label.address }
    } else {
      result == statement.fields
    }
  }

  name = statement.label else return statement.fields
  address = (@labels.get(name) else fail :undefined(name)).address
  limits = instruction.limits_of(statement.fields.op.form)
  if not limits.has(address) { fail :too_far(name, address, limits) }
  Fields { ..statement.fields, number: address }
}

// It's read back from its bytes, as any other program is, so a run and a listing can't differ.
fn Draft.source(self) -> Source {
  var bytes = List<u8>()
  for (statement, line) in @statements {
    fields = @resolve(statement) catch e { fail Mistake { line, message: "{e}" } }
    bytes.put_be32(instruction.encode(fields))
  }

  labels = @labels.map((name, definition) => Label { name, address: definition.address })
  Source(bytes, @statements.map(((_, line)) => line), labels, machine.copy_of(@given.memory))
}

// Takes the text a piece at a time, and fails at its first mistake. Only the uses of labels are
// left until `finish`.
pub type Assembler { splitter: Splitter = Splitter(), draft: Draft = Draft {} }

pub fn Assembler.new() -> Assembler { Assembler {} }

pub fn Assembler.add(edit self, text: [u8]) {
  @splitter.add(text, (token, line) => @draft.add(token, line)) catch e {
    if e is mark.Utf16(utf16) { fail utf16 }
    fail Mistake { line: @splitter.line(), message: "{e}" }
  }
}

pub fn Assembler.finish(take self) -> Source {
  @splitter.finish((token, line) => @draft.add(token, line)) catch e {
    fail Mistake { line: @splitter.line(), message: "{e}" }
  }

  @draft.source()
}
