import codec
import ../fitting/fits { Brief, best_fit }
import ../fitting/samples { brief_for, line_of }
import ../music/patterns { Pattern }

fn file_for(pattern: Pattern, brief: Brief) -> Text {
  codec.hex(encode(best_fit(Frozen.of(pattern), brief) else panic("it's within the limits")))
}

test "numbers are written as in the standard's own examples" {
  expect [0, 0x7f, 0x80, 0x3fff, 0x4000].map(number => codec.hex(variable_length(number)))
    == ["00", "7f", "8100", "ff7f", "818000"]
}

test "a file has the shifted notes, at the song's tempo" {
  expected = [
    "4d546864 00000006 0000 0001 01e0",  // There are 480 pulses to a beat.
    "4d54726b 00000027",
    "00 ff03 06 53616d706c65",  // The track is named "Sample".
    "00 ff51 03 07a120",        // A beat is half a second.
    "00 902664 8740 802600",    // The C has become a D, and lasts for two beats.
    "00 902664 8740 802600",
    "00 ff2f 00",
  ]
  expect file_for(line_of([36, 36], tempo: 115), brief_for("D", tempo: 120))
    == expected.join("").replace(" ", "")
}

test "drums are on channel 10, and the track runs to the end of the bar" {
  file = file_for(line_of([36], steps: 4, instrument: :drums), brief_for("D"))
  expect file.ends_with("00 992464 8360 892400 8b20 ff2f00".replace(" ", ""))
}
