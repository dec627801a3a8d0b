import codec
import ../fitting/fits { Brief, best_fit, try_every_version }
import ../fitting/samples { brief_for, line_of }
import ../library/catalog
import ../music/patterns { Instrument, Pattern }

fn file_for(pattern: Pattern, brief: Brief) -> Text {
  codec.hex(encode(best_fit(Frozen.of(pattern), brief) else panic("it's within the limits")))
}

test "numbers are written as in the standard's own examples" {
  expect [0, 0x7f, 0x80, 0x3fff, 0x4000].map(number => codec.hex(variable_length(number)))
    == ["00", "7f", "8100", "ff7f", "818000"]
}

test "a file has the shifted notes, at the song's tempo" {
  expected = [
    "4d546864 00000006 0000 0001 01e0",  // There are 480 pulses to a beat.
    "4d54726b 00000027",
    "00 ff03 06 53616d706c65",  // The track is named "Sample".
    "00 ff51 03 07a120",        // A beat is half a second.
    "00 902664 8740 802600",    // The C has become a D, and lasts for two beats.
    "00 902664 8740 802600",
    "00 ff2f 00",
  ]
  expect file_for(line_of([36, 36], tempo: 115), brief_for("D", tempo: 120))
    == expected.join("").replace(" ", "")
}

test "drums are on channel 10, and the track runs to the end of the bar" {
  file = file_for(line_of([36], steps: 4, instrument: :drums), brief_for("D"))
  expect file.ends_with("00 992464 8360 892400 8b20 ff2f00".replace(" ", ""))
}

// A strict reader, which is written from the standard and shares nothing with the writer.
type Reader { bytes: List<u8>, at: Int = 0 }

fn Reader.next(edit self, size: Int) -> List<u8> {
  @at += size
  @bytes[@at - size..@at]
}

fn Reader.number(edit self, size: Int) -> Int {
  var number = 0
  for byte in @next(size) { number = number * 256 + byte }
  number
}

fn Reader.quantity(edit self) -> Int {
  var number = 0
  loop {
    byte = @number(1)
    number = number * 128 + byte % 128
    if byte < 128 { return number }
  }
}

// Times are in pulses, of which a beat has 480.
data FileNote { channel: Int, pitch: Int, velocity: Int, start: Int, end: Int }
data Track { name: Text = "", beat_microseconds: Int = 0, notes: List<FileNote> = [], end: Int = 0 }

fn read_back(bytes: [u8]) -> Track {
  var file = Reader { bytes }
  expect file.next(4).utf8() == "MThd" and file.number(4) == 6
  expect (file.number(2), file.number(2), file.number(2)) == (0, 1, 480)
  expect file.next(4).utf8() == "MTrk" and file.number(4) == bytes.size - 22

  var found = Track {}, held = Map<(Int, Int), Int>(), now = 0
  loop {
    now += file.quantity()
    status = file.number(1)
    if status == 0xff {
      (kind, size) = (file.number(1), file.quantity())
      match (kind, size) {
        (0x03, _) => found.name = file.next(size).utf8_lossy()
        (0x51, 3) => found.beat_microseconds = file.number(3)
        (0x2f, 0) => break
        else => panic("there's an unknown meta event")
      }

      continue
    }

    (channel, pitch, velocity) = (status % 16, file.number(1), file.number(1))
    expect status / 16 is 8 | 9 and pitch < 128 and velocity < 128
    if status / 16 == 9 and velocity > 0 {
      // A key that's struck while it's still down would be cut off by the first note's end.
      expect not held.has((channel, pitch))
      held[(channel, pitch)] = found.notes.size
      found.notes.push(FileNote { channel, pitch, velocity, start: now, end: now })
    } else {
      index = held.swap_remove((channel, pitch)) else panic("a note ends that never began")
      found.notes[index].end = now
    }
  }

  expect held.is_empty() and file.at == bytes.size
  Track { ..found, end: now }
}

pub fn pitches_in(file: [u8]) -> List<Int> { read_back(file).notes.map(note => note.pitch) }

fn expect_reads_back(fit: Fit) {
  found = read_back(encode(fit))
  channel = if fit.pattern.instrument == :drums { 9 } else { 0 }
  expect found.notes == fit.part.notes.map(note => FileNote {
    channel,
    pitch: note.pitch,
    velocity: note.velocity,
    start: note.start * 480 / 8,
    end: note.end * 480 / 8,
  })

  expect found.name == fit.pattern.name and found.end == fit.part.bars * 4 * 480

  beats_a_minute = F64(fit.brief.song.tempo.units) / 100.0
  expect F64(found.beat_microseconds) == (60_000_000.0 / beats_a_minute).round()
}

test "every library loop's file reads back as its scored notes, in each feel and shifted furthest" {
  instrument = each(Instrument.bass, :keys, :guitar, :lead, :pad, :drums)
  tempo: Tempo = each(30, 71.43, 140, 300)

  // Three bars cut some loops off, and have to go round under others.
  brief = brief_for("Am | F G | E7", tempo: tempo, stretch: 50, allows_recut: true)
  loops = catalog.generate().filter(pattern => pattern.instrument == instrument)
  for pattern in loops {
    tried = try_every_version(pattern, brief).filter(fit => fit.version.shift is -6 | 0 | 6)
    if tempo == 140 { expect not tried.is_empty() }
    for fit in tried { expect_reads_back(fit) }
  }
}

test "the busiest loop's file reads back, in double time over the longest chart" {
  busiest = catalog.generate().max_by(it => it.notes.size / it.bars) else panic("there are loops")
  fit = best_fit(busiest, brief_for("C ".repeat(32), tempo: 40, stretch: 50)) else panic("it fits")
  expect fit.version.feel == :double and fit.part.notes.size > 2000
  expect_reads_back(fit)
}
