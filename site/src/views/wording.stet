// How a version and its score are put into words.
import ../fitting/fits { Fit }

fn sign_of(number: Int) -> Str {
  if number > 0 { "+" } else if number < 0 { "−" } else { "" }
}

pub fn stretch_text(tenths: Int) -> Text {
  "{sign_of(tenths)}{tenths.abs() / 10}.{tenths.abs() % 10}%"
}

pub fn signed(number: Int) -> Text { "{sign_of(number)}{number.abs()}" }

pub fn clashes_text(clashes: Int) -> Text {
  if clashes == 0 { "No clashes" } else { clashes.with_noun("clash", "clashes") }
}

// The key that the loop ends up in.
pub fn shifted_key(fit: Fit) -> Text {
  scale = fit.pattern.scale else return "never shifted"
  name = fit.brief.song.naming.of_key(scale.shifted(fit.version.shift))
  if fit.version.shift == 0 {
    return if fit.version.is_recut { "in {name}" } else { "as written" }
  }

  "to {name}"
}

pub fn version_text(fit: Fit) -> Text {
  var parts: List<Text> = ["{stretch_text(fit.stretch_in_tenths())} speed"]
  if fit.version.feel != :normal { parts.insert(0, fit.version.feel.label) }
  if fit.pattern.instrument != :drums { parts.push("{signed(fit.version.shift)} st") }
  if fit.version.is_recut { parts.push("Recut") }
  parts.join(" · ")
}

pub fn origin_text(fit: Fit) -> Text {
  pattern = fit.pattern
  var parts: List<Text> = [pattern.instrument.label, "{pattern.tempo} BPM"]
  if pattern.scale is some(scale) { parts.push(fit.brief.song.naming.of_key(scale)) }
  parts.join(" · ")
}

expect stretch_text(-5) == "−0.5%" and stretch_text(123) == "+12.3%" and stretch_text(0) == "0.0%"
