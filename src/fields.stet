// The form's fields as the astronomer sees them: what each shows, and what it accepts.
import unicode
import ./form { Airmass, Cloud, Form, Goal, Hours, Magnitude, Seeing, TargetMagnitude }
import ./instrument { Filter, Hundredths, Moon, Pattern, Readout }

pub type Field =
  | name
  | awarded
  | pattern
  | readout
  | seeing_from
  | seeing_to
  | airmass_from
  | airmass_to
  | moon
  | cloud
  | wanted(Filter)
  | target(Filter)
  | neighbor(Filter)
  | goal(Filter)

// Words and numbers are typed, and a choice steps through its values.
pub type Kind = words | number | choice

pub type Refused {}

pub fn Field.kind(self) -> Kind {
  match self {
    :name => :words
    :pattern | :readout | :moon | :wanted(_) => :choice
    :awarded | :seeing_from | :seeing_to | :airmass_from | :airmass_to | :cloud => :number
    :target(_) | :neighbor(_) | :goal(_) => :number
  }
}

pub fn Field.filter(self) -> Filter? {
  match self {
    :wanted(filter) | :target(filter) | :neighbor(filter) | :goal(filter) => filter
    else => none
  }
}

// What the field means, and what it accepts.
pub fn Field.hint(self) -> Text {
  match self {
    :name => "The target's name, for the operator."
    :awarded => "Time awarded: 0 to 1000 hours, to two places."
    :pattern => "Pointing pattern. More points average down the flat field's errors."
    :readout => "Readout speed. Fast saves time on each exposure, and adds noise."
    :seeing_from | :seeing_to => "Seeing, as a star's FWHM in r: 0.3 to 5 arcsec, to two places."
    :airmass_from | :airmass_to => "Airmass during the sequence: 1 to 3, to two places."
    :moon => "Moonlight, which sets the sky's brightness."
    :cloud => "The most light lost to cloud: 0 to 3 mag, to two places."
    :wanted(filter) => "Whether to observe in {filter.name}."
    :target(filter) => "The target in {filter.name}: 8 to 30 mag, to two places."
    :neighbor(filter) =>
      "Brightest neighbor in {filter.name}: 0 to 30 mag, to two places, or blank."
    :goal(filter) => "Signal-to-noise needed in {filter.name}: a whole number, 1 to 1000."
  }
}

// What's in the field, as it would be typed.
pub fn Field.value(self, entered: Form) -> Text {
  match self {
    :name => entered.name
    :awarded => "{entered.awarded}"
    :pattern => entered.pattern.name
    :readout => entered.readout.name
    :seeing_from => "{entered.sky.seeing_from}"
    :seeing_to => "{entered.sky.seeing_to}"
    :airmass_from => "{entered.sky.airmass_from}"
    :airmass_to => "{entered.sky.airmass_to}"
    :moon => entered.sky.moon.name
    :cloud => "{entered.sky.cloud}"
    :wanted(filter) => if entered.band(filter).is_wanted { "yes" } else { "no" }
    :target(filter) => "{entered.band(filter).target}"
    :neighbor(filter) => if entered.band(filter).neighbor is some(star) { "{star}" } else { "" }
    :goal(filter) => "{entered.band(filter).goal}"
  }
}

// Fails, and leaves the form alone, if the text isn't a value that the field can hold.
pub fn Field.enter(self, edit entered: Form, typed: Str) {
  text = unicode.trim(typed)
  match self {
    :name => entered.name = text
    :awarded => entered.awarded = Hours.of(number(text)) else fail Refused {}
    :pattern => entered.pattern = Pattern.from_name(text) else fail Refused {}
    :readout => entered.readout = Readout.from_name(text) else fail Refused {}
    :seeing_from => entered.sky.seeing_from = Seeing.of(number(text)) else fail Refused {}
    :seeing_to => entered.sky.seeing_to = Seeing.of(number(text)) else fail Refused {}
    :airmass_from => entered.sky.airmass_from = Airmass.of(number(text)) else fail Refused {}
    :airmass_to => entered.sky.airmass_to = Airmass.of(number(text)) else fail Refused {}
    :moon => entered.sky.moon = Moon.from_name(text) else fail Refused {}
    :cloud => entered.sky.cloud = Cloud.of(number(text)) else fail Refused {}
    :wanted(filter) => {
      if text != "yes" and text != "no" { fail Refused {} }
      entered.bands[Int(filter)].is_wanted = text == "yes"
    }
    :target(filter) => {
      entered.bands[Int(filter)].target = TargetMagnitude.of(number(text)) else fail Refused {}
    }
    :neighbor(filter) if text.is_empty() => entered.bands[Int(filter)].neighbor = none
    :neighbor(filter) => {
      star = Magnitude.of(number(text)) else fail Refused {}
      entered.bands[Int(filter)].neighbor = star
    }
    :goal(filter) => {
      entered.bands[Int(filter)].goal = Goal.of(whole_number(text)) else fail Refused {}
    }
  }
}

fn number(text: Str) -> Hundredths { Hundredths.read(text) else fail Refused {} }

// This may have a point, with only zeros after it.
fn whole_number(text: Str) -> Int {
  (whole, fraction) = text.cut('.')
  if fraction is some(digits) and digits.bytes.any(digit => digit != '0') { fail Refused {} }
  whole.to_int() else fail Refused {}
}

pub type Direction = up | down

// Steps a choice around its values, or a number by a little. Fails if a number would leave its
// range or is blank, and for words.
pub fn Field.nudge(self, edit entered: Form, direction: Direction) {
  sign = if direction is :up { 1 } else { -1 }
  now = @value(entered)
  next = match self {
    :name => fail Refused {}
    :pattern => adjacent(Pattern.all.map(each => "{each.name}"), now, sign)
    :readout => adjacent(Readout.all.map(each => "{each.name}"), now, sign)
    :moon => adjacent(Moon.all.map(each => "{each.name}"), now, sign)
    :wanted(_) => adjacent(["yes", "no"], now, sign)
    :goal(filter) => "{entered.band(filter).goal + sign}"
    :awarded => "{entered.awarded + Hundredths.units(25 * sign)}"
    :seeing_from
        | :seeing_to
        | :airmass_from
        | :airmass_to
        | :cloud
        | :target(_)
        | :neighbor(_) => {
      "{number(now) + Hundredths.units(10 * sign)}"
    }
  }

  @enter(edit entered, next)
}

fn adjacent(choices: [Text], now: Str, sign: Int) -> Text {
  at = choices.find_where(choice => choice == now) else panic("a field shows one of its choices")
  choices[(at + sign).floor_mod(choices.size)]
}
