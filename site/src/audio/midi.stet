// Writes a scored version as a Standard MIDI File, to drop into the session.
import ../fitting/arranging { Part }
import ../fitting/fits { Fit }
import ../fitting/timing { ticks_per_bar, ticks_per_beat }
import ../music/songs { Tempo }

const pulses_per_tick = 60

const note_off: u8 = 0x80
const note_on: u8 = 0x90
const drum_channel: u8 = 9

const track_name: u8 = 0x03
const set_tempo: u8 = 0x51
const end_of_track: u8 = 0x2f

data Event { tick: Int, bytes: List<u8> }

pub fn encode(fit: Fit) -> List<u8> {
  var events: List<Event> = [
    meta_event(0, track_name, fit.pattern.name),
    meta_event(0, set_tempo, beat_length(fit.brief.song.tempo)),
  ]
  events.append(note_events(fit.part))
  events.push(meta_event(fit.part.bars * ticks_per_bar, end_of_track, []))

  // It's a file of format 0, with one track.
  var header: List<u8> = [0, 0, 0, 1]
  header.put_be16(ticks_per_beat * pulses_per_tick)
  chunk("MThd", header) + chunk("MTrk", track(events))
}

// A note that ends comes before one that starts on the same tick, or it could cut that one off.
fn note_events(part: Part) -> List<Event> {
  channel = if part.instrument == :drums { drum_channel } else { 0 }
  var events = List<Event>()
  for note in part.notes {
    events.push(Event {
      tick: note.start,
      bytes: [note_on | channel, u8(note.pitch), u8(note.velocity)],
    })

    events.push(Event { tick: note.end, bytes: [note_off | channel, u8(note.pitch), 0] })
  }

  events.sorted_by(event => (event.tick, event.bytes[0]))
}

fn meta_event(tick: Int, kind: u8, body: [u8]) -> Event {
  Event { tick, bytes: concat([[0xff, kind], variable_length(body.size), body]) }
}

// The microseconds in a beat, as three bytes.
fn beat_length(tempo: Tempo) -> List<u8> {
  microseconds = (6_000_000_000 + tempo.units / 2) / tempo.units
  [u8.wrap(microseconds >> 16), u8.wrap(microseconds >> 8), u8.wrap(microseconds)]
}

fn track(events: [Event]) -> List<u8> {
  var bytes = List<u8>(), last_tick = 0
  for event in events {
    bytes.extend(variable_length((event.tick - last_tick) * pulses_per_tick))
    bytes.extend(event.bytes)
    last_tick = event.tick
  }

  bytes
}

fn chunk(kind: Str, body: [u8]) -> List<u8> {
  var size = List<u8>()
  size.put_be32(u32(body.size))
  concat([kind, size, body])
}

// Each byte has seven bits of the number, and all but the last have their top bit set.
fn variable_length(number: Int) -> List<u8> {
  var bytes: List<u8> = [u8(number % 128)], rest = number / 128
  while rest > 0 {
    bytes.insert(0, u8(128 + rest % 128))
    rest /= 128
  }

  bytes
}
