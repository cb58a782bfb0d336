// The colour that marks an option, on its card and under the sliders.
import ../rules/candidate { Candidate }

// style.css has a class for each of these, such as `colour-teal`.
pub type Colour =
  | blue
  | amber
  | teal
  | purple
  | rose
  | olive
  | slate
  | green
  | indigo
  | brown
  | navy

// These go round in turn. The schemes have navy in place of rose, which is red enough to make one
// look ruled out.
const for_lanterns: [Colour; 10] = [
  :blue, :amber, :teal, :purple, :rose, :olive, :slate, :green, :indigo, :brown,
]

const for_schemes: [Colour; 10] = [
  :blue, :amber, :teal, :purple, :navy, :olive, :slate, :green, :indigo, :brown,
]

// It goes by the place among all that's on offer, so ticking one option never recolours another.
pub fn colour_of(name: Str, on_offer: [Candidate]) -> Colour {
  place = on_offer.find_where(it => it.name == name) else return for_lanterns[0]
  palette = if on_offer[place].is_scheme { for_schemes } else { for_lanterns }
  palette[place % palette.size]
}
