// The boxes that put a lantern or a scheme into the comparison, or take it out.
import ../rules/catalogue { Listing }
import ../rules/scheme { Scheme }
import ../state/desk

pub view LanternBox(listing: Listing) {
  name = listing.lantern.name

  <TickBox
    name={name}
    is_ticked={listing.is_ticked}
    on.tick={desk.change(it => it.tick_lantern(name, value))}
  />
}

pub view SchemeBox(scheme: Scheme) {
  <TickBox
    name={scheme.name}
    is_ticked={scheme.is_ticked}
    on.tick={desk.change(it => it.tick_scheme(scheme.street, scheme.name, value))}
  />
}

view TickBox(name: Str, is_ticked: Bool, on.tick: Bool) {
  <label class="tick-box">
    <input
      type="checkbox"
      aria-label="Compare {name}"
      checked={is_ticked}
      on.change={on.tick(checked)}
    />
    {name}
  </label>
}
