// Reads the program that the options name, as assembly, hex or plain bytes.
import io
import ./assembly
import ./hex
import ./options { Options }
import ./program { Invalid }
import ./source { Source }

// Text that's read as plain bytes is refused for reasons that wouldn't help whoever wrote it, so
// those come with advice.
pub type InvalidBytes { reason: Invalid }

InvalidBytes is Shown {
  fn text(self) -> Text {
    if @reason is :empty { "{@reason}" } else { "{@reason}; if it's text, give --asm or --hex" }
  }
}

pub fn read_source(options: Options) -> Source {
  claim if succeeds { not result.instructions.is_empty() }

  var reader = io.reader_or_stdin(options.file.path())
  if options.asm {
    var assembler = assembly.Assembler()
    while reader.next() is some(piece) { assembler.add(piece) }
    return assembler.finish()
  }

  if options.hex {
    var decoder = hex.Decoder()
    while reader.next() is some(piece) { decoder.add(piece) }
    return Source(decoder.finish())
  }

  bytes = reader.read_all(program.max_bytes) catch io.Error { reason: :too_large, .. } {
    fail InvalidBytes { reason: :too_long }
  }

  Source(bytes) catch reason { fail InvalidBytes { reason } }
}
