// Draws a chain between its post and its gate.
import /share/chain { Owner, Padlock, Point }
import /share/parties
import /share/parties { Party }
import /share/passage
import ../party_marks { color_of, initials_of }
import ./plan
import ./plan { PlacedPadlock, Plan, Spot }

const column_width = 156
const lane_height = 128
const columns_on_a_phone = 3

// With an `opener`, their padlocks are drawn open, and any route that still holds is drawn in red.
pub view ChainPicture(
  padlocks: [Padlock],
  known: [Party],
  opener: Owner? = none,
  is_numbered: Bool = false,
) {
  live layout = plan.lay_out(padlocks)
  live bypass = if opener is none { [] } else { passage.find_route(padlocks, opener) else [] }
  live top = @layout.top_lane * lane_height - 72
  live bottom = @layout.bottom_lane * lane_height + 104
  live width = @layout.last_column * column_width

  <Scroller width={@width + 184} is_long={@layout.last_column > columns_on_a_phone}>
    <svg
      class="chain-picture"
      viewBox="-64 {@top} {@width + 184} {@bottom - @top}"
      style.max-width="{(@width + 184) * 5 / 4}px"
      role="img"
      aria-label="The chain, with {padlocks.size.with_noun("padlock", "padlocks")}"
    >
      <Fence top={@top} bottom={@bottom} gate_x={@width}/>

      // The chain is drawn first, so that it never covers a padlock's name.
      for placed in @layout.padlocks {
        padlock = padlocks.get(placed.position) else continue
        <g class="leads {look_of(padlock, opener, @bypass)}">
          for i, end in placed.leads key i { <Lead path={lead_path(placed, end)}/> }
        </g>
      }
      for placed in @layout.padlocks {
        padlock = padlocks.get(placed.position) else continue
        party = parties.named(known, padlock.owner)
        <g class="padlock {look_of(padlock, opener, @bypass)}">
          <Lock placed={placed} padlock={padlock} party={party} is_numbered={is_numbered}/>
        </g>
      }
      for point in @layout.points.keys() key point.label() {
        spot = @layout.points.get(point) else continue
        <Ring point={point} spot={spot} is_holding={@bypass.has(point)}/>
      }
    </svg>
  </Scroller>
}

// A long chain scrolls sideways, where it would otherwise shrink until it couldn't be read.
view Scroller(width: Int, is_long: Bool, children: view()) {
  <div class="chain-scroller" class.long={is_long} tabindex={if is_long { 0 }}>
    <div class="ground" style.--full-width="{width}px">children()</div>
  </div>
}

// A picture for a list, which shows the first bypass if there is one.
pub view Thumbnail(padlocks: [Padlock], needed: [Party]) {
  <div class="yard">
    <ChainPicture
      padlocks={padlocks}
      known={needed}
      opener={parties.first_bypassed(padlocks, needed)?.owner}
    />
  </div>
}

fn look_of(padlock: Padlock, opener: Owner?, bypass: [Point]) -> Literal {
  if opener == padlock.owner { return "open" }
  if is_on_route(padlock, bypass) { "holding" } else { "shut" }
}

pub fn is_on_route(padlock: Padlock, route: [Point]) -> Bool {
  for i in 1..route.size {
    if padlock.joins(route[i - 1], route[i]) { return true }
  }

  false
}

fn middle_x(placed: PlacedPadlock) -> Int {
  (placed.left.column + placed.right.column) * column_width / 2
}

// The length of chain from one side of a padlock's shackle to a link.
fn lead_path(placed: PlacedPadlock, end: Spot) -> Text {
  (link_x, link_y, y) =
    (end.column * column_width, end.lane * lane_height, placed.lane * lane_height)
  inward = if end == placed.left { 1 } else { -1 }
  start = "M{middle_x(placed) - 9 * inward} {y} H{link_x + 62 * inward}"
  if (placed.lane - end.lane).abs() <= 1 {
    return "{start} Q{link_x + 6 * inward} {y} {link_x} {link_y}"
  }

  // One that crosses other lanes keeps clear of their links, or it would seem to be joined to them.
  (clear_x, bend) = (link_x + 36 * inward, if y > link_y { 30 } else { -30 })
  "{start} Q{clear_x} {y} {clear_x} {y - bend} V{link_y + 2 * bend} Q{clear_x} {link_y + bend} {link_x} {link_y}"
}

view Lead(path: Str) {
  // Three dashed strokes make the flat links, their holes, and the links that are seen edge on.
  <g class="lead">
    <path class="flat" d={path}/>
    <path class="hole" d={path}/>
    <path class="edge" d={path}/>
  </g>
}

view Lock(placed: PlacedPadlock, padlock: Padlock, party: Party, is_numbered: Bool) {
  <g transform="translate({middle_x(placed)} {placed.lane * lane_height})">
    <title>"{party.name}: {padlock.from.label()} to {padlock.to.label()}"</title>
    <g class="lock">
      <path class="shackle" d="M-12 16 V0 a12 12 0 0 1 24 0 V16"/>
      <rect class="body" x="-23" y="13" width="46" height="36" rx="7" fill={color_of(party)}/>
      <text class="initials" y="37">{initials_of(party)}</text>
    </g>
    <text class="owner" y="72">{shortened(party.name)}</text>
    <text class="marking" y="90">{padlock.marking}</text>
    if is_numbered {
      <text class="marking" y="-20">"Padlock {placed.position + 1}"</text>
    }
  </g>
}

fn shortened(name: Str) -> Text {
  if name.char_count() <= 18 { name } else { "{name.first_bytes(17).trim()}…" }
}

view Ring(point: Point, spot: Spot, is_holding: Bool) {
  <g
    class="ring"
    class.holding={is_holding}
    transform="translate({spot.column * column_width} {spot.lane * lane_height})"
  >
    <title>{point.label()}</title>
    <rect x="-19" y="-14" width="38" height="28" rx="14"/>
    if point is :link(number) { <text y="5">{number}</text> }
  </g>
}

// The wooden post on the left, and the near end of the steel gate on the right. They run on
// past the picture's edges, to fill whatever frame it's in.
view Fence(top: Int, bottom: Int, gate_x: Int) {
  ground = bottom + 4 * lane_height

  <g class="fence">
    for y in top + 56..ground by 40 key y {
      <path class="wire" d="M-600 {y} H-40"/>
      <path class="rail" d="M{gate_x + 26} {y} H{gate_x + 600}"/>
    }
    <path class="post" d="M-46 {ground} V{top + 36} l16 -8 l16 8 V{ground} Z"/>
    <path class="grain" d="M-36 {top + 48} v40 M-24 {bottom - 70} v48"/>
    <path class="frame" d="M{gate_x + 22} {ground} V{top + 52} q0 -18 18 -18 H{gate_x + 600}"/>
    <text x="-26" y={top + 18}>"Post end"</text>
    <text x={gate_x + 60} y={top + 18}>"Gate end"</text>
  </g>
}
