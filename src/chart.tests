import ./machine { blank_memory }
import ./pipeline { Pipeline }
import ./printout { Row, read_chart }
import ./program
import ./samples

fn chart_of(bytes: [u8], first_number: Int = 1) -> Text {
  var pipeline = Pipeline(program.from_bytes(bytes), blank_memory()), out = ""
  var chart = Chart(pipeline.program)
  for number in first_number..first_number + 60 {
    if not pipeline.is_finished() { chart.draw(number, pipeline.tick(), edit out) }
  }

  out
}

test "every route, a stall and a jump" {
  words: List<u32> = [
    0x20_10_0005, 0x31_10_0000, 0x30_20_0000, 0x31_20_0001, 0x30_30_0001, 0x40_33_0008, 0, 0,
  ]
  expect chart_of(samples.bytes_of(words)) == """
    cycle  fetch             decode      execute     memory      write-back
        1  0 addi r1, r0, 5  (start)     (start)     (start)     (start)
        2  1 sw r1, 0(r0)    0 addi      (start)     (start)     (start)
        3  2 lw r2, 0(r0)    1 sw        0 addi      (start)     (start)
        4  3 sw r2, 1(r0)    2 lw        1 sw        0 addi      (start)     forward r1 = 5 from 0 addi to 1 sw
        5  4 lw r3, 1(r0)    3 sw        2 lw        1 sw        0 addi
        6  5 beq r3, r3, 8   4 lw        3 sw        2 lw        1 sw
        7  6 nop             5 beq       4 lw        3 sw        2 lw        forward r2 = 5 from 2 lw to 3 sw
                                                                             stall 5 beq until 4 lw has r3
        8  6 nop             5 beq       (stall)     4 lw        3 sw
        9  7 nop             6 nop       5 beq       (stall)     4 lw        forward r3 = 5 from 4 lw to both operands of 5 beq
                                                                             discard 6 nop, 7 nop as 5 beq jumps to 8
       10  (end)             (discard)   (discard)   5 beq       (stall)
       11  (end)             (end)       (discard)   (discard)   5 beq

    """
}

test "a halt and a fault say what they discard" {
  expect chart_of(samples.bytes_of([0x01_00_0000])).contains("  0 halt ends the program\n")
  expect chart_of(samples.bytes_of([0x01_00_0000, 0]))
    .contains("  discard 1 nop as 0 halt ends the program\n")
  expect chart_of(samples.bytes_of([0x30_10_ffff, 0]))
    .contains("  discard 0 lw, 1 nop as 0 lw faults\n")
}

test "a store isn't said to take both operands because the instruction behind it does" {
  chart = chart_of(samples.bytes_of([0x30_10_0000, 0x31_10_0001, 0x10_21_0001]))
  expect chart.contains("  forward r1 = 0 from 0 lw to 1 sw\n")
  expect chart.contains("  forward r1 = 0 from 0 lw to both operands of 2 add\n")
}

test "the heading is drawn again when the numbers outgrow their column" {
  expect chart_of(samples.bytes_of([0]), 99_999).lines()[..4] == [
    "cycle  fetch       decode      execute     memory      write-back",
    "99999  0 nop       (start)     (start)     (start)     (start)",
    " cycle  fetch       decode      execute     memory      write-back",
    "100000  (end)       0 nop       (start)     (start)     (start)",
  ]
}

// An instruction's cell is cut down to its address, which is the same in every stage.
fn slots_in(row: Row) -> List<Text> { row.cells.map(cell => "{cell.cut(' ').0}") }

fn after_discard(cell: Str) -> Text {
  if cell.starts_with("(") { "{cell}" } else { "(discard)" }
}

test "each empty slot's cause is the one that the chart gave for it when it began" (seed: u64) {
  for offset in 0..10 {
    bytes = samples.random_program(seed +% u64(offset))
    rows = read_chart(chart_of(bytes))
    for at, row in rows {
      slots = slots_in(row)
      expect slots[0] == "(end)" or slots[0].to_int() is not none
      if at == 0 {
        expect slots[1..].all(cell => cell == "(start)")
        continue
      }

      before = slots_in(rows[at - 1])
      note = rows[at - 1].notes.last() else ""
      var expected = copy before[..4]
      if note.starts_with("stall") {
        expect slots[0] == before[0]
        expected[0] = before[1]
        expected[1] = "(stall)"
      } else if note.starts_with("discard") {
        for stage in 0..(if note.ends_with("faults") { 3 } else { 2 }) {
          expected[stage] = after_discard(before[stage])
        }
      }

      expect slots[1..] == expected
    }
  }
}
