// Draws a chain between its post and its gate.
import viewport
import /share/chain { Owner, Padlock, Point }
import /share/parties
import /share/parties { Party }
import /share/passage
import ../party_marks { color_of, initials_of }
import ./lettering
import ./lettering { FontSize, Label, Lettering, Lines }
import ./placement { PlacedPadlock, Spot, lay_out }

const column_width = 156
const columns_on_a_phone = 3
const phone_width = 640  // as in picture.css
const label_top = 54     // how far below its lane a padlock's words begin

// The chain runs from 0 to `gate_x`, and the picture has this much room on either side of it.
const post_margin = 64
const gate_margin = 120

// With an `opener`, their padlocks are drawn open, and any route that still holds is drawn in red.
pub view ChainPicture(
  padlocks: [Padlock],
  known: [Party],
  opener: Owner? = none,
  is_numbered: Bool = false,
) {
  live placement = lay_out(padlocks)
  live bypass = if opener is none { [] } else { passage.find_route(padlocks, opener) else [] }
  live gate_x = @placement.last_column * column_width
  live left = -post_margin
  live right = @gate_x + gate_margin
  live width = @right - @left
  live is_long = @placement.last_column > columns_on_a_phone
  live labels = @placement.padlocks.map(placed => Label {
    name: parties.named(known, padlocks[placed.position].owner).name,
    marking: padlocks[placed.position].marking,
    x: middle_x(placed),
    lane: placed.lane,
  })

  live words = letter(@labels, @left, @right, @is_long)
  live label_bottom = label_top + @words.depth() * @words.line_height
  live lane_height = @label_bottom + @words.line_height + 20
  live top = @placement.top_lane * @lane_height - 72
  live bottom = @placement.bottom_lane * @lane_height + @label_bottom + 14

  <Scroller width={@width} is_long={@is_long}>
    <svg
      class="chain-picture"
      viewBox="{@left} {@top} {@width} {@bottom - @top}"
      style.max-width="{@width * 5 / 4}px"
      role="img"
      aria-label="The chain, with {padlocks.size.with_noun("padlock", "padlocks")}"
    >
      <Fence top={@top} bottom={@bottom} gate_x={@gate_x}/>

      // The chain is drawn first, so that it never covers a padlock's name.
      for placed in @placement.padlocks {
        padlock = padlocks.get(placed.position) else continue
        <g class="leads {look_of(padlock, opener, @bypass)}">
          for i, end in placed.leads key i { <Lead path={lead_path(placed, end, @lane_height)}/> }
        </g>
      }
      for placed in @placement.padlocks {
        padlock = padlocks.get(placed.position) else continue
        party = parties.named(known, padlock.owner)
        lines = @words.lines.get(placed.position) else continue
        <g class="padlock {look_of(padlock, opener, @bypass)}">
          <g transform="translate({middle_x(placed)} {placed.lane * @lane_height})">
            <title>"{party.name}: {padlock.from.label()} to {padlock.to.label()}"</title>
            <Lock party={party}/>
            <Words lines={lines} line_height={@words.line_height}/>
            if is_numbered {
              <text class="marking" y="-20">"Padlock {placed.position + 1}"</text>
            }
          </g>
        </g>
      }
      for point in @placement.points.keys() key point.label() {
        spot = @placement.points.get(point) else continue
        <Ring point={point} spot={spot} lane_height={@lane_height} is_holding={@bypass.has(point)}/>
      }
    </svg>
  </Scroller>
}

// A phone enlarges a short chain's words, so they may fit on one line everywhere but there.
fn letter(labels: [Label], left: Int, right: Int, is_long: Bool) -> Lettering {
  largest = if is_long { FontSize.usual } else { FontSize.enlarged }
  all_fit = lettering.fit_on_one_line(labels, largest, left, right)
    or (lettering.fit_on_one_line(labels, :usual, left, right) and viewport.width > phone_width)
  if all_fit { lettering.on_one_line(labels) } else { lettering.wrapped(labels, largest) }
}

// A long chain scrolls sideways, where it would otherwise shrink until it couldn't be read.
view Scroller(width: Int, is_long: Bool, children: view()) {
  <div class="chain-scroller" class.long={is_long} tabindex={if is_long { 0 }}>
    <div class="ground" style.--full-width="{width}px">children()</div>
  </div>
}

// A picture for a list, which shows the first bypass if there is one.
pub view Thumbnail(padlocks: [Padlock], needed: [Party]) {
  <div class="yard">
    <ChainPicture
      padlocks={padlocks}
      known={needed}
      opener={parties.first_bypassed(padlocks, needed)?.owner}
    />
  </div>
}

fn look_of(padlock: Padlock, opener: Owner?, bypass: [Point]) -> Literal {
  if opener == padlock.owner { return "open" }
  if is_on_route(padlock, bypass) { "holding" } else { "shut" }
}

pub fn is_on_route(padlock: Padlock, route: [Point]) -> Bool {
  for i in 1..route.size {
    if padlock.joins(route[i - 1], route[i]) { return true }
  }

  false
}

fn middle_x(placed: PlacedPadlock) -> Int {
  (placed.left.column + placed.right.column) * column_width / 2
}

// The length of chain from one side of a padlock's shackle to a link.
fn lead_path(placed: PlacedPadlock, end: Spot, lane_height: Int) -> Text {
  (link_x, link_y, y) =
    (end.column * column_width, end.lane * lane_height, placed.lane * lane_height)
  inward = if end == placed.left { 1 } else { -1 }
  start = "M{middle_x(placed) - 9 * inward} {y} H{link_x + 62 * inward}"
  if (placed.lane - end.lane).abs() <= 1 {
    return "{start} Q{link_x + 6 * inward} {y} {link_x} {link_y}"
  }

  // One that crosses other lanes keeps clear of their links, or it would seem to be joined to them.
  (clear_x, bend) = (link_x + 36 * inward, if y > link_y { 30 } else { -30 })
  "{start} Q{clear_x} {y} {clear_x} {y - bend} V{link_y + 2 * bend} Q{clear_x} {link_y + bend} {link_x} {link_y}"
}

view Lead(path: Str) {
  // Three dashed strokes make the flat links, their holes, and the links that are seen edge on.
  <g class="lead">
    <path class="flat" d={path}/>
    <path class="hole" d={path}/>
    <path class="edge" d={path}/>
  </g>
}

view Lock(party: Party) {
  <g class="lock">
    <path class="shackle" d="M-12 16 V0 a12 12 0 0 1 24 0 V16"/>
    <rect class="body" x="-23" y="13" width="46" height="36" rx="7" fill={color_of(party)}/>
    <text class="initials" y="37">{initials_of(party)}</text>
  </g>
}

view Words(lines: Lines, line_height: Int) {
  <text class="owner" y={label_top + line_height}>
    <Wrapped lines={lines.name} line_height={line_height}/>
  </text>
  <text class="marking" y={label_top + (lines.name.size + 1) * line_height}>
    <Wrapped lines={lines.marking} line_height={line_height}/>
  </text>
}

view Wrapped(lines: [Text], line_height: Int) {
  for i, line in lines key i {
    if i == 0 { {line} } else { <tspan x="0" dy={line_height}>{line}</tspan> }
  }
}

view Ring(point: Point, spot: Spot, lane_height: Int, is_holding: Bool) {
  <g
    class="ring"
    class.holding={is_holding}
    transform="translate({spot.column * column_width} {spot.lane * lane_height})"
  >
    <title>{point.label()}</title>
    <rect x="-19" y="-14" width="38" height="28" rx="14"/>
    if point is :link(number) { <text y="5">{number}</text> }
  </g>
}

// The wooden post on the left, and the near end of the steel gate on the right. They run on
// past the picture's edges, to fill whatever frame it's in.
view Fence(top: Int, bottom: Int, gate_x: Int) {
  ground = bottom + 512

  <g class="fence">
    for y in top + 56..ground by 40 key y {
      <path class="wire" d="M-600 {y} H-40"/>
      <path class="rail" d="M{gate_x + 26} {y} H{gate_x + 600}"/>
    }
    <path class="post" d="M-46 {ground} V{top + 36} l16 -8 l16 8 V{ground} Z"/>
    <path class="grain" d="M-36 {top + 48} v40 M-24 {bottom - 70} v48"/>
    <path class="frame" d="M{gate_x + 22} {ground} V{top + 52} q0 -18 18 -18 H{gate_x + 600}"/>
    <text x="-26" y={top + 18}>"Post end"</text>
    <text x={gate_x + 60} y={top + 18}>"Gate end"</text>
  </g>
}
