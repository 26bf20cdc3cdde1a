// How an effect is written: a signed number and an arrow for each instrument, in its own color.
import icons { Icon }
import ../rules/effect { Effect, Instrument }

table direction(instrument: Instrument, is_positive: Bool) -> Str {
  :sideways | true  => "right"
  :sideways | false => "left"
  :forward  | true  => "forward"
  :forward  | false => "back"
  :spin     | true  => "clockwise"
  :spin     | false => "counterclockwise"
}

view Arrow(instrument: Instrument, is_positive: Bool) {
  match instrument {
    :sideways => <Icon name={if is_positive { icons.arrow_right } else { icons.arrow_left }}/>
    :forward => <Icon name={if is_positive { icons.arrow_up } else { icons.arrow_down }}/>
    :spin => <Icon name={if is_positive { icons.rotate_cw } else { icons.rotate_ccw }}/>
  }
}

pub view Figure(instrument: Instrument, amount: Int) {
  <span class="figure {instrument.name}" class.zero={amount == 0}>
    if amount != 0 {
      <Arrow instrument={instrument} is_positive={amount > 0}/>
    }
    {effect.with_sign(amount)}
  </span>
}

pub view Figures(shown: Effect) {
  <span class="figures">
    for instrument in Instrument.all {
      <Figure instrument={instrument} amount={shown.on(instrument)}/>
      " "
    }
  </span>
}

// The same in words, for a screen reader.
pub fn in_words(shown: Effect) -> Text {
  var parts = List<Text>()
  for instrument in Instrument.all {
    amount = shown.on(instrument)
    if amount != 0 {
      parts.push("{amount.abs()} {direction(instrument, amount > 0)}")
    }
  }

  if parts.is_empty() { "no movement" } else { parts.join(", ") }
}
