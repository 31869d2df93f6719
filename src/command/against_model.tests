// What the command prints for random programs, compared with the plain version in model.tests.
import server/scenarios { run_command }
import ../main { with_file }
import ../model { Forwarding }
import ../printout { Row, number_in, read_output }
import ../program
import ../samples { Data }

// What the model says that a run prints. It has only some of the totals.
data Prediction {
  rows: List<Int>,
  forwardings: List<Forwarding>,
  totals: Map<Text, Text>,
  state: Map<Text, Int>,
}

// Reads the notes such as "forward r1 = 5 from 0 addi to both operands of 1 sw".
fn forwardings_in(rows: [Row]) -> List<Forwarding> {
  var forwardings = List<Forwarding>()
  for row in rows {
    for note in row.notes {
      words = (note.strip_prefix("forward ") else continue).words().list()
      forwarding = Forwarding {
        cycle: row.number,
        from: number_in(words[4]),
        to: number_in(words[words.size - 2]),
        register: number_in(words[0]),
        value: number_in(words[2]),
      }

      forwardings.grow_by(if note.contains("both") { 2 } else { 1 }, forwarding)
    }
  }

  forwardings
}

// What the model has for a run that stops at `limit`, with its rows from `from` to `to`.
fn predicted(bytes: [u8], from: Int, to: Int, limit: Int, given: Data = Map()) -> Prediction {
  trace = model.run_one_at_a_time(bytes, limit, given).trace
  timing = model.timing_of(trace, bytes.size / 4)
  cycles = min(limit, timing.last_cycle)
  var state = Map<Text, Int>(), completed = 0
  for place, value in given { state["[{place}]"] = value }
  for at, ran in trace {
    stages_past_execute = cycles - timing.executes_in[at]
    if ran.faults or stages_past_execute < 1 { break }
    if ran.stores is some(place) { state["[{place}]"] = ran.value }
    if stages_past_execute < 2 { break }
    if ran.writes != 0 { state["r{ran.writes}"] = ran.value }
    completed += 1
  }

  state.retain((_, value) => value != 0)
  forwardings = timing.forwardings.filter(each => each.cycle <= cycles)
  var totals = Map<Text, Text>()
  totals["cycles, by what was in write-back"] = "{cycles}"
  totals["an instruction"] = "{completed}"
  totals["forwarded operands"] = "{forwardings.size}"
  totals["stalls"] = "{timing.stalls.count(each => each.0 <= cycles)}"
  totals["discarded instructions"] = "{timing.discards.count(each => each.0 <= cycles)}"
  if completed > 0 {
    // It's rounded up if its third place is 5 or more.
    hundredths = (1_000 * cycles / completed + 5) / 10
    totals["cycles per instruction"] = "{hundredths / 100}.{(hundredths % 100).zero_pad(2)}"
  }

  rows = List.filled_by(cycles, at => at + 1).filter(number => from <= number <= to)
  Prediction { rows, forwardings: forwardings.filter(each => rows.has(each.cycle)), totals, state }
}

fn expect_printed(command: Str, expected: Prediction) {
  printed = read_output(run_command(command).stdout)
  expect printed.rows.map(row => row.number) == expected.rows
  expect forwardings_in(printed.rows) == expected.forwardings
  expect printed.state == expected.state
  for label, count in expected.totals { expect printed.totals.get(label) == count }
}

type Early = Int where 1 <= it <= 40

test "the rows, forwards, totals and state that are printed are the model's, wherever it stops" (
  seed: u64,
  from: Early,
  size: Early,
  limit: Early,
) with scenarios {
  (bytes, to) = (samples.random_program(seed), from + size - 1)
  expected = predicted(bytes, from, to, limit)
  with_file(bytes, () => {
    expect_printed("in --from {from} --to {to} --max-cycles {limit}", expected)
  })
}

fn assembly_of(bytes: [u8], given: Data) -> Text {
  instructions = program.from_bytes(bytes).map(each => "{each}\n")
  (instructions + given.map((place, value) => ".data {place}: {value}\n")).join("")
}

test "what's printed for a program with data is the model's, wherever it stops" (
  seed: u64,
  from: Early,
  size: Early,
  limit: Early,
) with scenarios {
  (bytes, given) = (samples.repeating_program(seed), samples.random_data(seed))
  to = from + size - 1
  expected = predicted(bytes, from, to, limit, given)
  with_file(assembly_of(bytes, given), () => {
    expect_printed("in --asm --from {from} --to {to} --max-cycles {limit}", expected)
  })
}
