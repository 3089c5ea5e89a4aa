// Reads the two parts of a check-in that a sampler may misread: its salinity, and its labels. Both
// put up with any text, since a check-in that's refused loses its report, and nobody is there to
// mend the sampler.
import json
import ./design { Psu, Salinity }
import ./names { Name }

// What the salinity probe says. The value is none if it gave no number, or an impossible one.
pub data Reading { value: Salinity? = none }

pub Reading is StandIn {
  As = json.Tree
  rejection = "must be a number"

  fn stand_in(self) -> json.Tree { :number(number_of(@value else return :null)) }

  fn from_stand_in(take sent: json.Tree) -> Reading? {
    match sent {
      :null => Reading {}
      :number(number) => Reading { value: cut(number) }
      :text(quoted) => Reading { value: read_quoted(quoted) }
      else => none
    }
  }
}

// Like a design's salinity, it may be plain digits in quotes.
fn read_quoted(text: Str) -> Salinity? {
  if text.lower_ascii().contains("e") { return none }
  cut(try json.Number.of(text))
}

fn number_of(value: Psu) -> json.Number {
  json.Number.of(value.text()) else panic("a decimal's text is a number")
}

// Drops the digits after the third decimal place. Returns none if the number is outside 0 to 100.
fn cut(number: json.Number) -> Salinity? {
  if number.compare(number_of(100)) == 1 { return none }
  near = try Salinity.of(try Psu.from_float(try number.float(), :floor))

  // The nearest float to 4.99999999999999999 is 5, so check against the digits that were sent.
  if number.compare(number_of(near)) == -1 { Salinity.of(near - 0.001) } else { near }
}

// The cartridges that a sampler lists. One that it misreads is left out.
pub data Listing { labels: List<Name> }

pub Listing is StandIn {
  As = List<Text>
  rejection = "must be at most 1,000 labels"

  fn stand_in(self) -> List<Text> { @labels.map(label => Text(label)) }

  fn from_stand_in(take sent: List<Text>) -> Listing? {
    if sent.size > 1_000 { return none }
    Listing { labels: Set.of(sent).keys().filter_map(text => Name.of(text)) }
  }
}
